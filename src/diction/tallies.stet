// Adds up the counts that fall within each of many sets of fields.
//
// A studio with varied sounds has hundreds of thousands of tallies and of sets, which is too many
// to compare each with each.
import ./misfits { Fields, is_within }

// How many places have just these misfits.
pub data Tally { fields: Fields, count: Int }

pub spec fn sum_within(tallies: [Tally], set: Fields) -> Int {
  tallies.sum(tally => if is_within(tally.fields, set) { tally.count } else { 0 })
}

// Returns, for each set, the total of the tallies that are within it.
pub fn totals(take tallies: List<Tally>, take sets: List<Fields>) -> Map<Fields, Int> {
  claim every set in old sets {
    result.get(set) is some(total) and total == sum_within(old tallies, set)
  }

  tallies.sort_by(tally => tally.fields)
  var found = Map<Fields, Int>()
  add_totals(tallies, sets, edit found)
  found
}

// Splits the sets by the highest field that any tally has. Those that lack it can't contain the
// tallies that have it. For the others it makes no difference, so tallies that only differ there
// become one. The order of the tallies only matters for speed.
// allow(may-not-terminate): each level takes one of the 64 bits out of the tallies.
fn add_totals(take tallies: List<Tally>, take sets: List<Fields>, edit found: Map<Fields, Int>) {
  claim every set in old sets {
    found.get(set) is some(total) and total == sum_within(old tallies, set)
  }

  claim every other: Fields {
    (old sets).has(other) or found.get(other) == (old found).get(other)
  }

  if sets.size <= 8 or tallies.size <= 8 or tallies[tallies.size - 1].fields == 0 {
    for set in sets { found[set] = total_within(tallies, set) }
    return
  }

  field: Fields = 1 << (tallies[tallies.size - 1].fields.bit_width() - 1)
  lacking = tallies.filter(tally => (tally.fields & field) == 0)
  cleared = tallies
    .filter(tally => (tally.fields & field) != 0)
    .map(tally => Tally { ..tally, fields: tally.fields & ~field })
  joined = merged(lacking, cleared)
  prove every set: Fields {
    sum_within(tallies, set) == sum_within(if (set & field) == 0 { lacking } else { joined }, set)
  } by {
    splits_by_field(tallies, field, set)
  }

  add_totals(lacking, sets.filter(set => (set & field) == 0), edit found)
  add_totals(joined, sets.filter(set => (set & field) != 0), edit found)
}

proof fn splits_by_field(tallies: [Tally], field: Fields, set: Fields) {
  require (field & (field -% 1)) == 0

  spec lacking = tallies.filter(tally => (tally.fields & field) == 0)
  spec cleared = tallies
    .filter(tally => (tally.fields & field) != 0)
    .map(tally => Tally { ..tally, fields: tally.fields & ~field })
  claim sum_within(tallies, set)
    == sum_within(lacking, set) + if (set & field) == 0 { 0 } else { sum_within(cleared, set) }

  if tallies.last() is some(last) {
    prove if (set & field) != 0 {
      is_within(last.fields & ~field, set) == is_within(last.fields, set)
    } by bits

    splits_by_field(tallies[..tallies.size - 1], field, set)
  }
}

fn total_within(tallies: [Tally], set: Fields) -> Int {
  claim result == sum_within(tallies, set)

  tallies.sum(tally => if is_within(tally.fields, set) { tally.count } else { 0 })
}

// Merges two sorted lists, and adds up the tallies that have the same fields.
fn merged(left: [Tally], right: [Tally]) -> List<Tally> {
  claim every set: Fields {
    sum_within(result, set) == sum_within(left, set) + sum_within(right, set)
  }

  var both = List<Tally>(), i = 0, j = 0
  while i < left.size and j < right.size {
    invariant every set: Fields {
      sum_within(both, set) == sum_within(left[..i], set) + sum_within(right[..j], set)
    }

    if left[i].fields < right[j].fields {
      both.push(left[i])
      i += 1
    } else if right[j].fields < left[i].fields {
      both.push(right[j])
      j += 1
    } else {
      both.push(Tally { fields: left[i].fields, count: left[i].count + right[j].count })
      (i, j) = (i + 1, j + 1)
    }
  }

  both + left[i..] + right[j..]
}
