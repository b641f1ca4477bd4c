// A passage, which is a line of a piece that has notes in it.
import json { Json }
import /src/diction/lyrics { Ordinal }
import /src/diction/repertoire { Assignment }
import /src/diction/travel { NotedPlace, TravelingNote }
import /src/state { Piece }

pub data PerformanceView { id: Text, title: Text, starts_at: Moment }
pub data NoteText { id: Text, text: Text }

// A note's text is sent once, however many places in the line have it.
pub data Passage is Json {
  piece: Text,
  title: Text,
  performance: PerformanceView?,
  line: Int,
  text: Text,
  ipa: Text,
  places: List<NotedPlace>,
  notes: List<NoteText>,
}

pub fn Passage.new(
  assignment: Assignment,
  piece: Piece,
  line: Ordinal,
  take places: List<NotedPlace>,
  all_notes: [TravelingNote],
) -> Passage {
  claim result.piece == assignment.piece and result.line == line and result.places == places

  // It has the text of each note in its places, and of no other.
  claim has_texts(result, all_notes)
  claim every shown in result.notes {
    any place in places { place.notes.has(shown.id) }
  }

  ids = Set.of(places.flat_map(place => place.notes))
  var notes = List<NoteText>()
  for note in all_notes {
    if ids.has(note.id) { notes.push(NoteText { id: note.id, text: note.text }) }
  }

  sung = piece.lyrics.lines[line - 1]
  Passage {
    piece: assignment.piece,
    title: piece.title,
    performance: assignment.performance.map(it => PerformanceView {
      id: it.id,
      title: it.title,
      starts_at: it.starts_at,
    }),
    line,
    text: sung.text,
    ipa: sung.ipa,
    places,
    notes,
  }
}

pub spec fn has_texts(found: Passage, notes: [TravelingNote]) -> Bool {
  every note in notes {
    if any place in found.places { place.notes.has(note.id) } {
      found.notes.has(NoteText { id: note.id, text: note.text })
    }
  }
}
