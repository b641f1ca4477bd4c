// A student's private replies to notes, and the coach's answers to them.
import error
import json { Json }
import server/http { Request, Response, SignedIn }
import server/private_rows { Private }
import server/store
import server/verbs { Verbs }
import /src/access { Viewer }
import /src/state { database, Message, Reply, State }
import ./paging { Page, Wanted }

pub fn add_routes(edit router: http.Router<Text>) {
  router.write("POST /studios/:studio/students/:student/replies", create)
  router.read("GET /studios/:studio/students/:student/replies", for_student)
  router.read("GET /studios/:studio/replies", for_coach)
  router.write("DELETE /studios/:studio/replies/:reply", delete)
}

pub data ReplyView {
  id: Text,
  note: Text,
  note_text: Text?,
  student: Text,
  student_name: Text,
  author: Text,
  text: Text,
  sent_at: Moment,
}

pub ReplyView is Json { writes_null = true }

fn reply_view(state: State, viewer: Viewer, id: Str, reply: Reply) -> ReplyView {
  Reply { note, student, author, text, sent_at } = reply
  note_text = viewer.note_text(state, note)
  student_name = viewer.student(state, student).name
  ReplyView { id, note, note_text, student, student_name, author, text, sent_at }
}

// The store ends a page early if its items are large. So a page is cut from the bare replies, and
// what they're shown with can't shorten it.
fn page_view(state: State, viewer: Viewer, page: store.Page<(Text, Reply)>) -> Page<ReplyView> {
  items = page.items.map(((id, reply)) => reply_view(state, viewer, id, reply))
  Page { items, next: page.next }
}

// Each student is counted apart, so that a refusal says nothing about anyone else's replies.
const max_per_thread = 50
const max_per_student = 1_000

fn check_room(state: State, studio: Str, student: Str, note: Str) {
  if state.replies.count_by(it => it.thread, (studio, note, student)) >= max_per_thread {
    fail error.conflict("a student can have {max_per_thread} replies to a note", code: "too_many")
  }

  if state.replies.count_by(it => it.student, (studio, student)) >= max_per_student {
    fail error.conflict("a student can have {max_per_student} replies", code: "too_many")
  }
}

data NewReply is Json { note: Text, text: Message }

fn create(
  caller: SignedIn<Text>,
  request: Request,
  studio: Str,
  student: Str,
  new: NewReply,
) -> Response {
  database.write(request, caller, (state, tx) => {
    viewer = access.viewer_for(state, caller, studio)
    _ = viewer.student(state, student)
    if viewer.note(state, new.note).is_draft {
      fail error.conflict("a draft can't be replied to until it's published", code: "draft")
    }

    check_room(state, studio, student, new.note)
    reply = Reply { note: new.note, student, author: tx.user_id, text: new.text, sent_at: tx.now }
    id = tx.new_id()
    state.replies.insert(viewer.key(id), Private(studio, reply))
    http.json_of(201, reply_view(state, viewer, id, reply))
  })
}

fn for_student(
  caller: SignedIn<Text>,
  request: Request,
  studio: Str,
  student: Str,
  wanted: Wanted,
) -> Page<ReplyView> {
  database.read(request, state => student_page(state, caller, studio, student, wanted))
}

pub fn student_page(
  state: State,
  caller: SignedIn<Text>,
  studio: Str,
  student: Str,
  wanted: Wanted,
) -> Page<ReplyView> {
  claim if succeeds {
    every item in result.items { caller.id == item.student or caller.id == studio }
  }

  viewer = access.viewer_for(state, caller, studio)
  _ = viewer.student(state, student)
  rows = state.replies.all_with_key(it => it.student, viewer.key(student)).reversed()
  page = rows.page(wanted.from, wanted.limit, ((_, id), _) => {
    reply = viewer.reply(state, id)
    prove caller.id == reply.student or caller.id == studio
    (copy id, reply)
  })

  prove every item in page.items { caller.id == item.1.student or caller.id == studio }
  page_view(state, viewer, page)
}

fn for_coach(
  caller: SignedIn<Text>,
  request: Request,
  studio: Str,
  wanted: Wanted,
) -> Page<ReplyView> {
  database.read(request, state => coach_page(state, caller, studio, wanted))
}

pub fn coach_page(
  state: State,
  caller: SignedIn<Text>,
  studio: Str,
  wanted: Wanted,
) -> Page<ReplyView> {
  claim if succeeds { caller.id == studio }

  coach = access.coach_for(state, caller, studio)
  rows = state.replies.all().under(studio).reversed()
  page = rows.page(wanted.from, wanted.limit, ((_, id), _) => (copy id, coach.reply(state, id)))
  page_view(state, coach, page)
}

fn delete(caller: SignedIn<Text>, request: Request, studio: Str, reply: Str) -> Response {
  database.write(request, caller, (state, _) => {
    viewer = access.viewer_for(state, caller, studio)
    _ = viewer.reply(state, reply)
    state.replies.remove(viewer.key(reply))
    http.empty(204)
  })
}
