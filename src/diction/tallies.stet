// Adds up the counts that fall within each of many sets of fields.
//
// A studio with varied sounds has hundreds of thousands of tallies and of sets, which is too many
// to compare each with each.
import ./descriptions { Fields }

// How many places have just these misfits.
pub data Tally { fields: Fields, count: Int }

pub fn is_within(part: Fields, whole: Fields) -> Bool { (part & ~whole) == 0 }

// Returns, for each set, the total of the tallies that are within it.
pub fn totals(take tallies: List<Tally>, take sets: List<Fields>) -> Map<Fields, Int> {
  tallies.sort_by(tally => tally.fields)
  var found = Map<Fields, Int>()
  add_totals(tallies, sets, edit found)
  found
}

// Splits the sets by the highest field that any tally has. Those that lack it can't contain the
// tallies that have it. For the others it makes no difference, so tallies that only differ there
// become one. The order of the tallies only matters for speed.
// allow(may-not-terminate): each level takes one of the 64 bits out of the tallies.
fn add_totals(take tallies: List<Tally>, take sets: List<Fields>, edit found: Map<Fields, Int>) {
  if sets.size <= 8 or tallies.size <= 8 or tallies[tallies.size - 1].fields == 0 {
    for set in sets { found[set] = total_within(tallies, set) }
    return
  }

  field: Fields = 1 << (tallies[tallies.size - 1].fields.bit_width() - 1)
  lacking = tallies.filter(tally => (tally.fields & field) == 0)
  cleared = tallies
    .filter(tally => (tally.fields & field) != 0)
    .map(tally => Tally { ..tally, fields: tally.fields & ~field })
  joined = merged(lacking, cleared)
  add_totals(lacking, sets.filter(set => (set & field) == 0), edit found)
  add_totals(joined, sets.filter(set => (set & field) != 0), edit found)
}

fn total_within(tallies: [Tally], set: Fields) -> Int {
  tallies.sum(tally => if is_within(tally.fields, set) { tally.count } else { 0 })
}

// Merges two sorted lists, and adds up the tallies that have the same fields.
fn merged(left: [Tally], right: [Tally]) -> List<Tally> {
  var both = List<Tally>(), i = 0, j = 0
  while i < left.size and j < right.size {
    if left[i].fields < right[j].fields {
      both.push(left[i])
      i += 1
    } else if right[j].fields < left[i].fields {
      both.push(right[j])
      j += 1
    } else {
      both.push(Tally { fields: left[i].fields, count: left[i].count + right[j].count })
      (i, j) = (i + 1, j + 1)
    }
  }

  both + left[i..] + right[j..]
}
