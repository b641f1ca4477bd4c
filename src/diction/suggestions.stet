// Finds the examples that would take a note furthest.
//
// An example widens a description by just the fields that it doesn't fit. So places with the same
// misfits make one suggestion, which brings in each place whose misfits are among those.
import ./descriptions { Description, is_narrowest }
import ./lyrics { Place, Spot }
import ./misfits { Fields, is_within }
import ./reach { Marks, Reach }
import ./tallies { Tally }

pub data Suggestion { spot: Spot, gains: Int }

// A count of places, which are added one at a time since a studio's wouldn't all fit in memory.
pub type Survey {
  reach: Frozen<Reach>,
  symbol: Text?,
  pub readonly reached: Int = 0,
  // For each set of misfits, how many places have it, and the first that could be suggested.
  missed: Map<Fields, Int> = Map(),
  first_candidates: Map<Fields, Spot> = Map(),
  seen: ProofOnly<List<Place>> = proof_only([]),
}
  claim @reached == @seen.count(place => @reach.includes(place))
  claim every set: Fields {
    missed_within(@missed, set) == count_within(@seen, @reach, set)
  }
  claim every given_up, spot in @first_candidates {
    any at, place in @seen {
      place.spot == spot
        and is_first(@seen, at, @reach, @symbol)
        and misfits_of(place, @reach) == given_up
    }
  }
  claim every place in @seen {
    if is_candidate(place, @reach, @symbol) { @first_candidates.has(misfits_of(place, @reach)) }
  }

// With a symbol, only places that have it are suggested, whatever the note's own sound is.
pub fn Survey.new(reach: Frozen<Reach>, symbol: Text?) -> Survey {
  claim result.reach == reach and result.symbol == symbol and result.seen.is_empty()

  Survey { reach, symbol }
}

pub fn Survey.add(edit self, place: Place) {
  claim @seen == old @seen + [place] and @reach == old @reach and @symbol == old @symbol

  @seen = proof_only(@seen + [place])
  if place.language != @reach.marks.language() { return }
  if @reach.includes(place) {
    @reached += 1
    return
  }

  given_up = misfits_of(place, @reach)
  count_missed(edit @missed, given_up)
  prove every set: Fields {
    count_within(@seen, @reach, set)
      == count_within(old @seen, @reach, set) + Int(is_within(given_up, set))
  }

  proof same_misfits(@seen, @reach)
  if has_wanted_sound(place, @reach, @symbol) and not @first_candidates.has(given_up) {
    @first_candidates[given_up] = place.spot
  }
}

fn count_missed(edit missed: Map<Fields, Int>, fields: Fields) {
  claim every set: Fields {
    missed_within(missed, set) == missed_within(old missed, set) + Int(is_within(fields, set))
  }

  missed.get_or_insert(fields, 0) += 1
}

fn misfits_of(place: Place, note: Reach) -> Fields {
  misfits.between(note.description, place.description)
}

fn has_wanted_sound(place: Place, note: Reach, symbol: Text?) -> Bool {
  sound = place.description.sound
  if symbol is none { note.description.sound.fits(sound) } else { sound.symbol == symbol }
}

// The largest gains come first, and ties go in the order that the places were added.
pub fn Survey.best(self, limit: Size) -> List<Suggestion> {
  // Each suggestion is the first candidate to give its description, and its gains are exact.
  claim every found in result {
    any at, place in @seen {
      place.spot == found.spot
        and is_first(@seen, at, @reach, @symbol)
        and not would_clash(place, @reach)
        and found.gains == gains_of(place, @reach, @seen)
    }
  }

  claim result.size <= limit and every later in 0..result.size {
    every earlier in 0..later { result[earlier].gains >= result[later].gains }
  }

  // Such a candidate is only left out if the list is full of others that gain at least as much.
  claim every at, place in @seen {
    if is_first(@seen, at, @reach, @symbol) and not would_clash(place, @reach) {
      (any found in result { found.spot == place.spot })
        or (result.size == limit
          and every found in result { found.gains >= gains_of(place, @reach, @seen) })
    }
  }

  exceptions = @reach.marks.exceptions.map(place => misfits_of(place, @reach))
  allowed = @first_candidates.keys()
    .filter(given_up => not exceptions.any(fields => is_within(fields, given_up)))
  counted = @missed.map((fields, count) => Tally { fields, count })
  gains = tallies.totals(counted, allowed)
  prove every given_up in allowed { gains[given_up] == count_within(@seen, @reach, given_up) }
  prove every place in @seen {
    gains_of(place, @reach, @seen) == count_within(@seen, @reach, misfits_of(place, @reach))
  } by {
    gains_follow(place, @reach, @seen)
  }

  prove every place in @seen {
    would_clash(place, @reach)
      == exceptions.any(fields => is_within(fields, misfits_of(place, @reach)))
  } by {
    clashes_follow(place, @reach)
  }

  proof same_misfits(@seen, @reach)
  prove every at, place in @seen {
    if is_first(@seen, at, @reach, @symbol) {
      @first_candidates.get(misfits_of(place, @reach)) == place.spot
    }
  }

  prove every at, place in @seen {
    if is_first(@seen, at, @reach, @symbol) and not would_clash(place, @reach) {
      allowed.has(misfits_of(place, @reach))
    }
  }

  kept = largest(allowed, gains, limit)
  shown =
    kept.map(given_up => Suggestion { spot: @first_candidates[given_up], gains: gains[given_up] })
  prove every given_up in kept {
    any found in shown { found.spot == @first_candidates[given_up] }
  }

  prove every given_up in allowed {
    kept.has(given_up)
      or (shown.size == limit
        and every found in shown { found.gains >= count_within(@seen, @reach, given_up) })
  }

  shown
}

fn largest(sets: [Fields], gains: Map<Fields, Int>, limit: Size) -> List<Fields> {
  require every set in sets { gains.has(set) }
  claim result.size <= limit and every set in result { sets.has(set) }
  claim every later in 0..result.size {
    every earlier in 0..later { gains[result[earlier]] >= gains[result[later]] }
  }

  claim every set in sets {
    result.has(set) or (result.size == limit and every kept in result { gains[kept] >= gains[set] })
  }

  var ranked = sets.sorted_by(set => -gains[set])
  ranked.truncate(limit)
  ranked
}

// A suggestion is accepted as an example, and the note then reaches exactly its gains more places.
// It supposes that the note came from `reach.find`, and that the lyrics still have its exceptions.
pub proof fn keeps_its_promise(note: Reach, example: Place, places: [Place], marks: Marks) {
  require is_narrowest(note.description, note.marks.examples.map(place => place.description))
  require marks.examples == note.marks.examples + [example]
  require marks.exceptions == note.marks.exceptions
  require every place in note.marks.exceptions + [example] {
    place.language == note.marks.language()
  }

  require not would_clash(example, note)
  require every place in places {
    every exception in marks.exceptions {
      if exception.spot == place.spot { exception == place }
    }
  }

  claim reach.find(marks, note.marks.language()) is :found(wider)
    and wider.description == widened(note, example)
    and places.count(place => wider.includes(place))
      == places.count(place => note.includes(place)) + gains_of(example, note, places)

  wide = widened(note, example)
  adds_one_example(note.description, note.marks.examples, example, marks.examples)
  outcome = reach.find(marks, note.marks.language())
  prove every place in marks.examples + marks.exceptions { place.language == note.marks.language() }
  prove outcome is not :other_language(_)
  if outcome is :clashes(clashes) {
    first = clashes[0]
    prove marks.exceptions.has(first.exception)
    prove descriptions.fits_all(wide, first.examples.map(place => place.description))
    prove wide.fits(first.exception.description)
  }

  if outcome is :found(wider) {
    descriptions.every_field_counts(wider.description, wide)
    prove wider.description == wide
    counts_add_up(note, wider, example, places)
  }
}

proof fn adds_one_example(
  description: Description,
  before: [Place],
  example: Place,
  after: [Place],
) {
  require is_narrowest(description, before.map(place => place.description))
  require after == before + [example]
  claim is_narrowest(
    description.shared_with(example.description),
    after.map(place => place.description),
  )

  prove after.map(place => place.description)
    == before.map(place => place.description) + [example.description]
}

proof fn counts_add_up(note: Reach, wider: Reach, example: Place, places: [Place]) {
  require wider.description == widened(note, example)
  require wider.marks.examples[0] == note.marks.examples[0]
  require wider.marks.exceptions == note.marks.exceptions
  require every place in places {
    every exception in note.marks.exceptions {
      if exception.spot == place.spot { exception == place }
    }
  }

  claim places.count(place => wider.includes(place))
    == places.count(place => note.includes(place)) + gains_of(example, note, places)

  if places.last() is some(last) {
    prove wider.includes(last)
      == (note.includes(last)
        or (is_missed(last, note) and wider.description.fits(last.description)))
    counts_add_up(note, wider, example, places[..places.size - 1])
  }
}

spec fn widened(note: Reach, example: Place) -> Description {
  note.description.shared_with(example.description)
}

spec fn is_missed(place: Place, note: Reach) -> Bool {
  place.language == note.marks.examples[0].language and not note.includes(place)
}

spec fn is_candidate(place: Place, note: Reach, symbol: Text?) -> Bool {
  is_missed(place, note) and match symbol {
    some(wanted) => place.description.sound.symbol == wanted
    none => note.description.sound.fits(place.description.sound)
  }
}

// The place is a candidate, and no earlier one would give the note the same description.
spec fn is_first(places: [Place], at: Int, note: Reach, symbol: Text?) -> Bool {
  0 <= at < places.size and is_candidate(places[at], note, symbol) and every earlier in 0..at {
    not is_candidate(places[earlier], note, symbol)
      or widened(note, places[earlier]) != widened(note, places[at])
  }
}

spec fn would_clash(example: Place, note: Reach) -> Bool {
  any exception in note.marks.exceptions { widened(note, example).fits(exception.description) }
}

spec fn gains_of(example: Place, note: Reach, places: [Place]) -> Int {
  places.count(place => is_missed(place, note) and widened(note, example).fits(place.description))
}

spec fn missed_within(missed: Map<Fields, Int>, set: Fields) -> Int {
  missed.entry_list().sum(entry => if is_within(entry.key, set) { entry.value } else { 0 })
}

spec fn count_within(places: [Place], note: Reach, set: Fields) -> Int {
  places.count(place => is_missed(place, note) and is_within(misfits_of(place, note), set))
}

proof fn gains_follow(example: Place, note: Reach, places: [Place]) {
  claim gains_of(example, note, places) == count_within(places, note, misfits_of(example, note))

  prove every place in places {
    widened(note, example).fits(place.description)
      == is_within(misfits_of(place, note), misfits_of(example, note))
  } by {
    misfits.decide_what_fits(note.description, example.description, place.description)
  }
}

proof fn clashes_follow(example: Place, note: Reach) {
  claim every place in note.marks.exceptions {
    widened(note, example).fits(place.description)
      == is_within(misfits_of(place, note), misfits_of(example, note))
  } by {
    misfits.decide_what_fits(note.description, example.description, place.description)
  }
}

proof fn same_misfits(places: [Place], note: Reach) {
  claim every a in places {
    every b in places {
      (widened(note, a) == widened(note, b)) == (misfits_of(a, note) == misfits_of(b, note))
    }
  } by {
    misfits.tell_examples_apart(note.description, a.description, b.description)
  }
}
