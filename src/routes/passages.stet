// Passages, which are the lines of a piece that have notes in them.
import codec
import error
import json { Json }
import sha256
import server/http { Request, SignedIn }
import server/verbs { Verbs }
import /src/access { Viewer }
import /src/diction/lyrics { Line, Ordinal }
import /src/diction/repertoire { Assignment }
import /src/diction/travel { NotedPlace, TravelingNote }
import /src/state { database, Piece, State }
import ./paging { Page, PageSize, Wanted }

pub fn add_routes(edit router: http.Router<Text>) {
  router.read("GET /studios/:studio/students/:student/passages", for_student)
  router.read("GET /studios/:studio/notes/:note/passages", for_note)
}

data PerformanceView { id: Text, title: Text, starts_at: Moment }
data NoteText { id: Text, text: Text }

// A note's text is sent once, however many places in the line have it.
data Passage is Json {
  piece: Text,
  title: Text,
  performance: PerformanceView?,
  line: Int,
  text: Text,
  ipa: Text,
  places: List<NotedPlace>,
  notes: List<NoteText>,
}

fn for_student(
  caller: SignedIn<Text>,
  request: Request,
  studio: Str,
  student: Str,
  wanted: Wanted,
) -> Page<Passage> {
  // Drafts don't belong in a student's passages, even when the coach reads them.
  claim never uses Viewer.note

  now = Clock.now()
  database.read(request, state => {
    viewer = access.viewer_for(state, caller, studio)
    order = viewer.student(state, student).repertoire.practice_order(now)
    find_page(state, viewer, order, published_notes(state, viewer, studio), wanted)
  })
}

// Shows the coach everywhere that a note has traveled, so that she can judge its marks.
fn for_note(
  caller: SignedIn<Text>,
  request: Request,
  studio: Str,
  note: Str,
  wanted: Wanted,
) -> Page<Passage> {
  database.read(request, state => {
    coach = access.coach_for(state, caller, studio)
    library = state.pieces.keys_in(:under(studio))
      .map(((_, piece)) => Assignment { piece, performance: none })
    find_page(state, coach, library, [coach.note(state, note).traveling(note)], wanted)
  })
}

// Drafts are left out here, so that they can't even affect where a page ends.
fn published_notes(state: State, viewer: Viewer, studio: Str) -> List<TravelingNote> {
  claim if succeeds {
    every id: Text {
      if state.notes.has((studio, id)) and viewer.published_note(state, id) is some(note) {
        result.has(note.traveling(id))
      }
    }
  }

  claim if succeeds {
    every found in result {
      viewer.published_note(state, found.id) is some(note)
        and not note.is_draft
        and found == note.traveling(found.id)
    }
  }

  var notes = List<TravelingNote>()
  ids = state.notes.keys_in(:under(studio)).map(((_, id)) => id)
  for at, id in ids {
    invariant every done in ids[..at] {
      if viewer.published_note(state, done) is some(note) { notes.has(note.traveling(done)) }
    }

    if viewer.published_note(state, id) is some(note) { notes.push(note.traveling(id)) }
  }

  notes
}

// A page ends early once it has taken this much work, so that even the largest studio is answered
// promptly. The unit is one comparison of a note with a sound.
const work_per_page = 50_000_000
const work_to_read_char = 100
const work_to_show_note = 5_000
const work_to_send_byte = 50

fn work_to_search(line: Line, note_count: Int) -> Int {
  (written, transcribed) = (line.text.char_count(), line.ipa.char_count())
  (written + transcribed) * work_to_read_char + transcribed * note_count
}

fn work_to_send(found: Passage) -> Int {
  found.places.sum(place => place.notes.size) * work_to_show_note
    + json.encode(found).size * work_to_send_byte
}

fn find_page(
  state: State,
  viewer: Viewer,
  order: [Assignment],
  notes: [TravelingNote],
  wanted: Wanted,
) -> Page<Passage> {
  // The next page starts just where this one ends.
  claim if succeeds and has_no_repeats(order) {
    start = read_cursor(state, viewer, order, wanted.from)
    walked = walk(state, viewer, order, notes, start, wanted.limit)
    result.items == walked.passages and match result.next {
      some(cursor) => read_cursor(state, viewer, order, cursor) == walked.end
      none => walked.end.index == order.size
    }
  }

  start = read_cursor(state, viewer, order, wanted.from)
  Stretch { passages, end } = take walk(state, viewer, order, notes, start, wanted.limit)
  Page {
    items: passages,
    next: if end.index == order.size { none } else { write_cursor(state, viewer, order, end) },
  }
}

// A piece's index in the order, and a line of that piece.
data Position { index: Size, line: Ordinal }

// The passages before `end`, whose index is the order's size if there are no more.
data Stretch { passages: List<Passage>, end: Position }

fn walk(
  state: State,
  viewer: Viewer,
  order: [Assignment],
  notes: [TravelingNote],
  start: Position,
  limit: PageSize,
) -> Stretch {
  claim if succeeds {
    result.end.index <= order.size and result.passages.size <= limit
  }

  // A page always moves on from its start, so paging comes to an end.
  claim if succeeds {
    result.end.index == order.size or is_between(start, start.index, start.line, result.end)
  }

  // Each line from the start to the end is a passage if it has notes.
  claim if succeeds {
    every index, assignment in order {
      if start.index <= index <= result.end.index {
        piece = viewer.piece(state, assignment.piece)
        every line in 1..=piece.lyrics.lines.size {
          if is_between(start, index, line, result.end) {
            shown = travel.noted_places(piece.lyrics, assignment.piece, line, notes)
            shown.is_empty() or has_passage(result.passages, assignment.piece, line, shown)
          }
        }
      }
    }
  }

  // There are no other passages.
  claim if succeeds {
    every found in result.passages {
      any index, assignment in order {
        assignment.piece == found.piece and is_between(start, index, found.line, result.end)
      }
    }
  }

  claim if succeeds {
    every found in result.passages {
      sung = viewer.piece(state, found.piece).lyrics
      1 <= found.line <= sung.lines.size
        and found.places == travel.noted_places(sung, found.piece, found.line, notes)
        and not found.places.is_empty()
    }
  }

  // A student can read each note that a passage names.
  claim if succeeds {
    every found in result.passages { has_texts(found, notes) }
  }

  claim if succeeds and has_no_repeats(order) { follows_order(result.passages, order) }

  var passages = List<Passage>(), work = 0
  for index in start.index..order.size {
    assignment = order[index]
    piece = viewer.piece(state, assignment.piece)
    first_line = if index == start.index { start.line } else { 1 }
    for line in first_line..piece.lyrics.lines.size + 1 {
      shown = travel.noted_places(piece.lyrics, assignment.piece, line, notes)
      is_full = passages.size == limit and not shown.is_empty()
      if is_full or work >= work_per_page {
        return Stretch { passages, end: Position { index, line } }
      }

      work += work_to_search(piece.lyrics.lines[line - 1], notes.size)
      if not shown.is_empty() {
        found = passage(assignment, piece, line, shown, notes)
        work += work_to_send(found)
        passages.push(found)
      }
    }
  }

  Stretch { passages, end: Position { index: order.size, line: 1 } }
}

spec fn is_between(start: Position, index: Int, line: Int, end: Position) -> Bool {
  (start.index < index or (start.index == index and start.line <= line))
    and (index < end.index or (index == end.index and line < end.line))
}

spec fn has_passage(passages: [Passage], piece: Str, line: Int, places: [NotedPlace]) -> Bool {
  any found in passages {
    found.piece == piece and found.line == line and found.places == places
  }
}

spec fn has_texts(found: Passage, notes: [TravelingNote]) -> Bool {
  every note in notes {
    if any place in found.places { place.notes.has(note.id) } {
      found.notes.has(NoteText { id: note.id, text: note.text })
    }
  }
}

// The pieces come as they do in the order, each with its lines from first to last.
spec fn follows_order(passages: [Passage], order: [Assignment]) -> Bool {
  every later in 0..passages.size {
    every earlier in 0..later {
      (first, second) = (passages[earlier], passages[later])
      index_of(first.piece, order) < index_of(second.piece, order)
        or (first.piece == second.piece and first.line < second.line)
    }
  }
}

spec fn index_of(piece: Str, order: [Assignment]) -> Int {
  order.find_where(assignment => assignment.piece == piece) else order.size
}

spec fn has_no_repeats(order: [Assignment]) -> Bool {
  every later in 0..order.size {
    every earlier in 0..later { order[earlier].piece != order[later].piece }
  }
}

fn write_cursor(state: State, viewer: Viewer, order: [Assignment], position: Position) -> Text {
  require position.index < order.size
  claim if succeeds and has_no_repeats(order) {
    read_cursor(state, viewer, order, result) == position
  }

  basis = fingerprint(state, viewer, order, position.index)
  "{order[position.index].piece}.{basis}.{position.line}"
}

// Going on from a piece that has moved, or from a line's number in lyrics that were revised, would
// skip or repeat passages. So a cursor also says which pieces came first, and what its lyrics were.
fn fingerprint(state: State, viewer: Viewer, order: [Assignment], index: Size) -> Text {
  passed = order[..index].map(assignment => assignment.piece)
  sung = viewer.piece(state, order[index].piece).lyrics
  lines = sung.lines.map(line => (line.text, line.ipa))
  codec.hex(sha256.sha256(json.encode((passed, sung.language, lines)))[..8])
}

fn read_cursor(state: State, viewer: Viewer, order: [Assignment], cursor: Str) -> Position {
  claim if cursor.is_empty() { succeeds and result == Position { index: 0, line: 1 } }

  if cursor.is_empty() { return Position { index: 0, line: 1 } }
  (head, digits) = cursor.cut_last('.')
  (piece, basis) = head.cut_last('.')
  if order.find_where(assignment => assignment.piece == piece) is some(index)
      and basis == fingerprint(state, viewer, order, index)
      and digits?.to_int() is some(line)
      and line >= 1 {
    return Position { index, line }
  }

  fail error.bad_request("that cursor isn't in this list, so start again", code: "bad_cursor")
}

fn passage(
  assignment: Assignment,
  piece: Piece,
  line: Ordinal,
  take places: List<NotedPlace>,
  all_notes: [TravelingNote],
) -> Passage {
  claim result.piece == assignment.piece and result.line == line and result.places == places

  // It has the text of each note in its places, and of no other.
  claim has_texts(result, all_notes)
  claim every shown in result.notes {
    any place in places { place.notes.has(shown.id) }
  }

  ids = Set.of(places.flat_map(place => place.notes))
  var notes = List<NoteText>()
  for note in all_notes {
    if ids.has(note.id) { notes.push(NoteText { id: note.id, text: note.text }) }
  }

  sung = piece.lyrics.lines[line - 1]
  Passage {
    piece: assignment.piece,
    title: piece.title,
    performance: assignment.performance.map(it => PerformanceView {
      id: it.id,
      title: it.title,
      starts_at: it.starts_at,
    }),
    line,
    text: sung.text,
    ipa: sung.ipa,
    places,
    notes,
  }
}
