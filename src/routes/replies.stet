// A student's private replies to notes, and the coach's answers to them.
import error
import json { Json }
import server/http { Request, Response, SignedIn }
import server/private_rows { Private }
import server/store
import server/verbs { Verbs }
import /src/access { Viewer }
import /src/state { database, Reply, State }
import /src/wording { Message }
import ./paging { Page, Wanted }

pub fn add_routes(edit router: http.Router<Text>) {
  router.write("POST /studios/:studio/students/:student/replies", create)
  router.read("GET /studios/:studio/students/:student/replies", for_student)
  router.read("GET /studios/:studio/replies", for_coach)
  router.write("DELETE /studios/:studio/replies/:reply", delete)
}

pub data ReplyView {
  id: Text,
  note: Text,
  note_text: Text?,
  student: Text,
  student_name: Text,
  author: Text,
  text: Text,
  sent_at: Moment,
}

pub ReplyView is Json { writes_null = true }

// Whether the item has what's stored now for its own note and its own student. Only the coach gets
// a draft's text.
spec fn is_current(state: State, studio: Str, caller_id: Str, item: ReplyView) -> Bool {
  reader = private_rows.read_as(studio)
  note = state.notes.row((studio, item.note))?.read(reader) else return false
  student = state.students.row((studio, item.student))?.read(reader) else return false
  is_withheld = note.is_draft and caller_id != studio
  item.student_name == student.name
    and if is_withheld { item.note_text is none } else { item.note_text == note.text }
}

fn reply_view(state: State, viewer: Viewer, id: Str, reply: Reply) -> ReplyView {
  claim if succeeds {
    is_current(state, viewer.studio_id(), viewer.caller_id(), result)
  }

  Reply { note, student, author, text, sent_at } = reply
  note_text = viewer.note_text(state, note)
  student_name = viewer.student(state, student).name
  ReplyView { id, note, note_text, student, student_name, author, text, sent_at }
}

// The store ends a page early if its items are large. So a page is cut from the bare replies, and
// what they're shown with can't shorten it.
fn page_view(state: State, viewer: Viewer, page: store.Page<(Text, Reply)>) -> Page<ReplyView> {
  claim if succeeds {
    every item in result.items {
      is_current(state, viewer.studio_id(), viewer.caller_id(), item)
    }
  }

  // Looking things up neither drops a reply nor moves one.
  claim if succeeds {
    result.next == page.next
      and result.items.size == page.items.size
      and every at, item in result.items {
        item.id == page.items[at].0
          and item.note == page.items[at].1.note
          and item.student == page.items[at].1.student
      }
  }

  items = page.items.map(((id, reply)) => reply_view(state, viewer, id, reply))
  Page { items, next: page.next }
}

// Each student is counted apart, so that a refusal says nothing about anyone else's replies.
const max_per_thread = 50
const max_per_student = 1_000

fn check_room(state: State, studio: Str, student: Str, note: Str) {
  if state.replies.count_by(it => it.thread, (studio, note, student)) >= max_per_thread {
    fail error.conflict("a student can have {max_per_thread} replies to a note", code: "too_many")
  }

  if state.replies.count_by(it => it.student, (studio, student)) >= max_per_student {
    fail error.conflict("a student can have {max_per_student} replies", code: "too_many")
  }
}

data NewReply is Json { note: Text, text: Message }

fn create(
  caller: SignedIn<Text>,
  request: Request,
  studio: Str,
  student: Str,
  new: NewReply,
) -> Response {
  database.write(request, caller, (state, tx) => {
    viewer = access.viewer_for(state, caller, studio)
    _ = viewer.student(state, student)
    if viewer.note(state, new.note).is_draft {
      fail error.conflict("a draft can't be replied to until it's published", code: "draft")
    }

    check_room(state, studio, student, new.note)
    reply = Reply { note: new.note, student, author: tx.user_id, text: new.text, sent_at: tx.now }
    id = tx.new_id()
    state.replies.insert(viewer.key(id), Private(studio, reply))
    http.json_of(201, reply_view(state, viewer, id, reply))
  })
}

fn for_student(
  caller: SignedIn<Text>,
  request: Request,
  studio: Str,
  student: Str,
  wanted: Wanted,
) -> Page<ReplyView> {
  database.read(request, state => student_page(state, caller, studio, student, wanted))
}

pub fn student_page(
  state: State,
  caller: SignedIn<Text>,
  studio: Str,
  student: Str,
  wanted: Wanted,
) -> Page<ReplyView> {
  claim if succeeds {
    every item in result.items { caller.id == item.student or caller.id == studio }
  }

  claim if succeeds {
    every item in result.items { is_current(state, studio, caller.id, item) }
  }

  viewer = access.viewer_for(state, caller, studio)
  _ = viewer.student(state, student)
  rows = state.replies.all_with_key(it => it.student, viewer.key(student)).reversed()
  page = rows.page(wanted.from, wanted.limit, ((_, id), _) => (copy id, viewer.reply(state, id)))
  page_view(state, viewer, page)
}

fn for_coach(
  caller: SignedIn<Text>,
  request: Request,
  studio: Str,
  wanted: Wanted,
) -> Page<ReplyView> {
  database.read(request, state => coach_page(state, caller, studio, wanted))
}

pub fn coach_page(
  state: State,
  caller: SignedIn<Text>,
  studio: Str,
  wanted: Wanted,
) -> Page<ReplyView> {
  claim if succeeds { caller.id == studio }
  claim if succeeds {
    every item in result.items { is_current(state, studio, caller.id, item) }
  }

  coach = access.coach_for(state, caller, studio)
  rows = state.replies.all().under(studio).reversed()
  page = rows.page(wanted.from, wanted.limit, ((_, id), _) => (copy id, coach.reply(state, id)))
  page_view(state, coach, page)
}

fn delete(caller: SignedIn<Text>, request: Request, studio: Str, reply: Str) -> Response {
  database.write(request, caller, (state, _) => {
    viewer = access.viewer_for(state, caller, studio)
    _ = viewer.reply(state, reply)
    state.replies.remove(viewer.key(reply))
    http.empty(204)
  })
}
