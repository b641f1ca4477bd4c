// Finds the examples that would take a note furthest.
//
// An example widens a description by just the fields that it doesn't fit. So places with the same
// misfits make one suggestion, which brings in each place whose misfits are among those.
import ./descriptions { Fields }
import ./lyrics { Place, Spot }
import ./reach { Reach }
import ./tallies { Tally, is_within }

pub data Suggestion { spot: Spot, gains: Int }

// A count of places, which are added one at a time since a studio's wouldn't all fit in memory.
pub type Survey {
  reach: Frozen<Reach>,
  symbol: Text?,
  pub readonly reached: Int = 0,
  missed: Map<Fields, Int> = Map(),
  first_candidates: Map<Fields, Spot> = Map(),
}

// With a symbol, only places that have it are suggested, whatever the note's own sound is.
pub fn Survey.new(reach: Frozen<Reach>, symbol: Text?) -> Survey { Survey { reach, symbol } }

pub fn Survey.add(edit self, place: Place) {
  if place.language != @reach.marks.language() { return }
  if @reach.includes(place) {
    @reached += 1
    return
  }

  misfits = @reach.description.misfits(place.description)
  @missed.increment(misfits)
  if has_wanted_sound(place, @reach, @symbol) and not @first_candidates.has(misfits) {
    @first_candidates[misfits] = place.spot
  }
}

fn has_wanted_sound(place: Place, reach: Reach, symbol: Text?) -> Bool {
  sound = place.description.sound
  if symbol is none { reach.description.sound.fits(sound) } else { sound.symbol == symbol }
}

// The largest gains come first, and ties go in the order that the places were added.
pub fn Survey.best(self, limit: Size) -> List<Suggestion> {
  exceptions = @reach.marks.exceptions.map(place => @reach.description.misfits(place.description))
  allowed = @first_candidates.keys()
    .filter(given_up => not exceptions.any(misfits => is_within(misfits, given_up)))
  gains = tallies.totals(@missed.map((fields, count) => Tally { fields, count }), allowed)
  allowed
    .sorted_by(given_up => -gains[given_up])
    .first_items(limit)
    .map(given_up => Suggestion { spot: @first_candidates[given_up], gains: gains[given_up] })
}
