// The routes that list passages. The modules in passages/ find a page of them.
import server/http { Request, SignedIn }
import server/verbs { Verbs }
import /src/access { Viewer }
import /src/diction/repertoire { Assignment }
import /src/diction/travel { TravelingNote }
import /src/state { database, State }
import ./paging { Page, Wanted }
import ./passages/cursors { has_no_repeats, read_cursor, write_cursor }
import ./passages/passage { Passage }
import ./passages/walk { Stretch, walk }

pub fn add_routes(edit router: http.Router<Text>) {
  router.read("GET /studios/:studio/students/:student/passages", for_student)
  router.read("GET /studios/:studio/notes/:note/passages", for_note)
}

fn for_student(
  caller: SignedIn<Text>,
  request: Request,
  studio: Str,
  student: Str,
  wanted: Wanted,
) -> Page<Passage> {
  // Drafts don't belong in a student's passages, even when the coach reads them.
  claim never uses Viewer.note

  now = Clock.now()
  database.read(request, state => {
    viewer = access.viewer_for(state, caller, studio)
    order = viewer.student(state, student).repertoire.practice_order(now)
    find_page(state, viewer, order, published_notes(state, viewer, studio), wanted)
  })
}

// Shows the coach everywhere that a note has traveled, so that she can judge its marks.
fn for_note(
  caller: SignedIn<Text>,
  request: Request,
  studio: Str,
  note: Str,
  wanted: Wanted,
) -> Page<Passage> {
  database.read(request, state => {
    coach = access.coach_for(state, caller, studio)
    library = state.pieces.keys_in(:under(studio))
      .map(((_, piece)) => Assignment { piece, performance: none })
    find_page(state, coach, library, [coach.note(state, note).traveling(note)], wanted)
  })
}

// Drafts are left out here, so that they can't even affect where a page ends.
fn published_notes(state: State, viewer: Viewer, studio: Str) -> List<TravelingNote> {
  claim if succeeds {
    every id: Text {
      if state.notes.has((studio, id)) and viewer.published_note(state, id) is some(note) {
        result.has(note.traveling(id))
      }
    }
  }

  claim if succeeds {
    every found in result {
      viewer.published_note(state, found.id) is some(note)
        and not note.is_draft
        and found == note.traveling(found.id)
    }
  }

  var notes = List<TravelingNote>()
  ids = state.notes.keys_in(:under(studio)).map(((_, id)) => id)
  for at, id in ids {
    invariant every done in ids[..at] {
      if viewer.published_note(state, done) is some(note) { notes.has(note.traveling(done)) }
    }

    if viewer.published_note(state, id) is some(note) { notes.push(note.traveling(id)) }
  }

  notes
}

fn find_page(
  state: State,
  viewer: Viewer,
  order: [Assignment],
  notes: [TravelingNote],
  wanted: Wanted,
) -> Page<Passage> {
  // The next page starts just where this one ends.
  claim if succeeds and has_no_repeats(order) {
    start = read_cursor(state, viewer, order, wanted.from)
    walked = walk(state, viewer, order, notes, start, wanted.limit)
    result.items == walked.passages and match result.next {
      some(cursor) => read_cursor(state, viewer, order, cursor) == walked.end
      none => walked.end.index == order.size
    }
  }

  start = read_cursor(state, viewer, order, wanted.from)
  Stretch { passages, end } = take walk(state, viewer, order, notes, start, wanted.limit)
  Page {
    items: passages,
    next: if end.index == order.size { none } else { write_cursor(state, viewer, order, end) },
  }
}
