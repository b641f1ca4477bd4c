// Carries notes to the places in a line that they reach.
import json { Json }
import ./lyrics { Lyrics, Ordinal, Place, Spot }
import ./reach { Reach }

// How a place is named to a person.
pub data PlaceView is Json { spot: Spot, word: Text, symbol: Text? }

pub fn place_view(place: Place) -> PlaceView {
  PlaceView { spot: place.spot, word: place.word, symbol: place.description.sound.symbol }
}

pub data TravelingNote { id: Text, text: Text, reach: Reach }

// A note as a student sees it.
pub data ShownNote is Json { id: Text, text: Text, places: List<PlaceView> }

pub fn notes_in_line(
  lyrics: Lyrics,
  piece: Str,
  line: Ordinal,
  notes: [TravelingNote],
) -> List<ShownNote> {
  require line <= lyrics.lines.size
  claim every shown in result {
    any note in notes { is_in_bounds(shown, note, lyrics.language) }
  }

  places = lyrics.places(piece, line)
  notes.filter_map(note => note.shown_at(places))
}

// The note is shown in its examples' language, and at none of its exceptions.
spec fn is_in_bounds(shown: ShownNote, note: TravelingNote, language: Str) -> Bool {
  marks = note.reach.marks
  shown.id == note.id
    and shown.text == note.text
    and (every example in marks.examples { example.language == language })
    and every place in shown.places {
      every exception in marks.exceptions { exception.spot != place.spot }
    }
}

fn TravelingNote.shown_at(self, places: [Place]) -> ShownNote? {
  claim every place in places {
    if @reach.includes(place) {
      result is some(shown) and shown.places.has(place_view(place))
    }
  }

  claim if result is some(shown) {
    shown.id == @id and shown.text == @text and not shown.places.is_empty()
  }

  claim if result is some(shown) {
    every view in shown.places {
      any place in places { @reach.includes(place) and view.spot == place.spot }
    }
  }

  reached = places.filter(place => @reach.includes(place))
  if reached.is_empty() { return none }
  ShownNote { id: @id, text: @text, places: reached.map(place_view) }
}
