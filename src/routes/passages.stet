// Passages, which are the lines of a piece that have notes in them.
import error
import json { Json }
import server/http { Request, SignedIn }
import server/verbs { Verbs }
import /src/access { Viewer }
import /src/diction/lyrics { Ordinal }
import /src/diction/repertoire { Assignment }
import /src/diction/travel { NotedPlace, TravelingNote }
import /src/state { database, Piece, State }
import ./paging { Page, Wanted }

pub fn add_routes(edit router: http.Router<Text>) {
  router.read("GET /studios/:studio/students/:student/passages", for_student)
  router.read("GET /studios/:studio/notes/:note/passages", for_note)
}

data PerformanceView { id: Text, title: Text, starts_at: Moment }
data NoteText { id: Text, text: Text }

// A note's text is sent once, however many places in the line have it.
data Passage is Json {
  piece: Text,
  title: Text,
  performance: PerformanceView?,
  line: Int,
  text: Text,
  ipa: Text,
  places: List<NotedPlace>,
  notes: List<NoteText>,
}

fn for_student(
  caller: SignedIn<Text>,
  request: Request,
  studio: Str,
  student: Str,
  wanted: Wanted,
) -> Page<Passage> {
  now = Clock.now()
  database.read(request, state => {
    viewer = access.viewer_for(state, caller, studio)
    order = viewer.student(state, student).repertoire.practice_order(now)
    notes = state.notes.keys_in(:under(studio)).map(((_, id)) => traveling_note(state, viewer, id))
    find_page(state, viewer, order, notes, wanted)
  })
}

// Shows the coach everywhere that a note has traveled, so that she can judge its marks.
fn for_note(
  caller: SignedIn<Text>,
  request: Request,
  studio: Str,
  note: Str,
  wanted: Wanted,
) -> Page<Passage> {
  database.read(request, state => {
    coach = access.coach_for(state, caller, studio)
    library = state.pieces.keys_in(:under(studio))
      .map(((_, piece)) => Assignment { piece, performance: none })
    find_page(state, coach, library, [traveling_note(state, coach, note)], wanted)
  })
}

fn traveling_note(state: State, viewer: Viewer, id: Str) -> TravelingNote {
  note = viewer.note(state, id)
  TravelingNote { id, text: note.text, reach: note.reach }
}

// A page ends early once it has taken this much work, so that even the largest studio is answered
// promptly. The unit is one comparison of a note with a sound.
const work_per_page = 50_000_000
const work_to_describe_sound = 100
const work_to_show_note = 5_000

fn find_page(
  state: State,
  viewer: Viewer,
  order: [Assignment],
  notes: [TravelingNote],
  wanted: Wanted,
) -> Page<Passage> {
  (skipped, resumed_line) = read_cursor(wanted.from, order)
  var items = List<Passage>(), work = 0
  for index, assignment in order[skipped..] {
    piece = viewer.piece(state, assignment.piece)
    first_line = if index == 0 { resumed_line } else { 1 }
    for line in first_line..=piece.lyrics.lines.size {
      shown = travel.noted_places(piece.lyrics, assignment.piece, line, notes)
      is_full = items.size == wanted.limit and not shown.is_empty()
      if is_full or work >= work_per_page {
        return Page { items, next: "{assignment.piece}.{line}" }
      }

      work += piece.lyrics.lines[line - 1].ipa.char_count() * (work_to_describe_sound + notes.size)
      work += shown.sum(place => place.notes.size) * work_to_show_note
      if not shown.is_empty() { items.push(passage(assignment, piece, line, shown, notes)) }
    }
  }

  Page { items, next: none }
}

// Returns how many pieces come before the cursor, and the line that it's at.
fn read_cursor(cursor: Str, order: [Assignment]) -> (Int, Ordinal) {
  if cursor.is_empty() { return (0, 1) }
  (piece, digits) = cursor.cut('.')
  if order.find_where(assignment => assignment.piece == piece) is some(index)
      and digits?.to_int() is some(line)
      and line >= 1 {
    return (index, line)
  }

  fail error.bad_request("that cursor isn't in this list, so start again", code: "bad_cursor")
}

fn passage(
  assignment: Assignment,
  piece: Piece,
  line: Ordinal,
  take places: List<NotedPlace>,
  all_notes: [TravelingNote],
) -> Passage {
  ids = Set.of(places.flat_map(place => place.notes))
  var notes = List<NoteText>()
  for note in all_notes {
    if ids.has(note.id) { notes.push(NoteText { id: note.id, text: note.text }) }
  }

  sung = piece.lyrics.lines[line - 1]
  Passage {
    piece: assignment.piece,
    title: piece.title,
    performance: assignment.performance.map(it => PerformanceView {
      id: it.id,
      title: it.title,
      starts_at: it.starts_at,
    }),
    line,
    text: sung.text,
    ipa: sung.ipa,
    places,
    notes,
  }
}
