// Carries notes to the places in a line that they reach.
import json { Json }
import ./lyrics { Lyrics, Ordinal, Place, Spot }
import ./reach { Reach }

pub data TravelingNote { id: Text, text: Text, reach: Frozen<Reach> }

// A place as a student sees it, with the ids of the notes that appear there.
pub data NotedPlace is Json { spot: Spot, word: Text, symbol: Text?, notes: List<Text> }

pub fn noted_places(
  lyrics: Lyrics,
  piece: Str,
  line: Ordinal,
  notes: [TravelingNote],
) -> List<NotedPlace> {
  require line <= lyrics.lines.size
  claim every place in result {
    every id in place.notes {
      any note in notes {
        note.id == id and is_in_bounds(note, lyrics.language, place.spot)
      }
    }
  }

  // A note is at every place that it matches, and nowhere else.
  claim every place in lyrics.places(piece, line) {
    every note in notes {
      if matches(note, place) {
        any noted in result { noted.spot == place.spot and noted.notes.has(note.id) }
      }
    }
  }

  claim every noted in result {
    any place in lyrics.places(piece, line) { is_shown_as(noted, place, notes) }
  }

  lyrics.places(piece, line).filter_map(place => with_notes(place, notes))
}

spec fn matches(note: TravelingNote, place: Place) -> Bool {
  is_in_bounds(note, place.language, place.spot) and note.reach.description.fits(place.description)
}

// It names the place, and lists at least one note, all of which match there.
spec fn is_shown_as(noted: NotedPlace, place: Place, notes: [TravelingNote]) -> Bool {
  noted.spot == place.spot
    and noted.word == place.word
    and noted.symbol == place.description.sound.symbol
    and noted.notes.size > 0
    and every id in noted.notes {
      any note in notes { note.id == id and matches(note, place) }
    }
}

// The spot is in the language of the note's examples, and isn't one of its exceptions.
spec fn is_in_bounds(note: TravelingNote, language: Str, spot: Spot) -> Bool {
  (every example in note.reach.marks.examples { example.language == language })
    and every exception in note.reach.marks.exceptions { exception.spot != spot }
}

fn with_notes(place: Place, notes: [TravelingNote]) -> NotedPlace? {
  claim every note in notes {
    if note.reach.includes(place) { result is some(noted) and noted.notes.has(note.id) }
  }

  claim if result is some(noted) {
    noted.spot == place.spot and every id in noted.notes {
      any note in notes { note.id == id and note.reach.includes(place) }
    }
  }

  claim if result is some(noted) { is_shown_as(noted, place, notes) }

  var ids = List<Text>()
  for note in notes {
    if note.reach.includes(place) { ids.push(note.id) }
  }

  if ids.is_empty() { return none }
  NotedPlace {
    spot: place.spot,
    word: place.word,
    symbol: place.description.sound.symbol,
    notes: ids,
  }
}
