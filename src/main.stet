// A service that carries a diction coach's notes to the matching places in her students' pieces.
//
// What must never happen, and what stops it:
// - A note appears at an exception or in another language. The claims in diction/reach.stet and
//   diction/travel.stet rule that out, and `State.rules` keeps lyrics from changing under a mark.
// - A request saves marks that clash. A note holds a `Reach`, which can't be made from those.
// - An update loses a mark, or makes marks clash without the coach being told. The claims in
//   state/update.stet and note.stet keep every mark and give the note its clashes, which she's
//   shown with it.
// - A sound has two symbols, or a symbol is read back as another sound. That's only tested, in
//   diction/sounds.tests. The old description of a note whose marks clash is the one exception.
// - A note is left with no example, or changes its language. `Marks` can't be empty, the claims in
//   routes/notes.stet keep the language, and `State.rules` refuses to save another.
// - A matching place loses its note. The claims in diction/lyrics.stet, diction/travel.stet and
//   routes/passages/walk.stet follow each sound from its line to its page, and a cursor is refused
//   once the pieces before it have moved, or its own piece's lyrics have changed.
// - A note from an earlier release is served before it's read again. `main`'s claim rules that out.
// - A piece on a program is left out of the practice order. `State.rules` refuses to save that.
// - A third person reads a student's reply. The claims below, in access.stet and in privacy.stet
//   rule that out.
// - A student sees a draft, or where it would appear. The claims in access.stet only hand one to
//   the coach, and those in routes/passages.stet leave it out of a student's pages whoever reads
//   them. A reply gets its note's text from `Viewer.note_text`, which withholds a draft's.
// - A listed reply has another note's text, an old wording or another student's name. Those aren't
//   stored with it, and the claims in routes/replies.stet compare them with the rows that it names.
// - A draft gets a reply. `State.rules` refuses to save that.
// - A suggestion is refused as an example, has the wrong gains, or is left out. The claims in
//   diction/suggestions.stet rule that out, and a note whose marks clash gets none.
// - Someone opens a studio without the coach code. A `Studio` is only made with an `Approval`, and
//   the claims in approval.stet say who gets one.

import cores
import settings
import system
import server/auth
import server/config
import server/http
import server/members
import server/private_rows
import server/saved_state
import ./access
import ./approval
import ./privacy
import ./routes/accounts
import ./routes/notes
import ./routes/passages
import ./routes/pieces
import ./routes/refusals
import ./routes/repertoires
import ./routes/replies
import ./routes/students
import ./routes/studios
import ./routes/suggestions
import ./state { database }

// A route can only read a stored row through access.stet, for someone who belongs to its studio.
claim never uses private_rows.read_as except [
  access.viewer_for,
  state.State.rules,
  state.reread_notes,
]

claim never uses private_rows.Private.read except [
  access.Viewer.open,
  state.State.rules,
  state.reread_notes,
]

// A studio's rows are opened in just these ways, so a reply always goes through `Viewer.reply`.
claim never uses access.Viewer.open except [
  access.Viewer.studio,
  access.Viewer.piece,
  access.Viewer.note,
  access.Viewer.published_note,
  access.Viewer.student,
  access.Viewer.reply,
]

// privacy.stet covers these three, and would need a proof for any other.
claim never uses access.Viewer.reply except [
  replies.student_page,
  replies.coach_page,
  replies.delete,
]

fn add_routes(edit router: http.Router<Text>) {
  accounts.add_routes(edit router)
  studios.add_routes(edit router)
  students.add_routes(edit router)
  pieces.add_routes(edit router)
  repertoires.add_routes(edit router)
  notes.add_routes(edit router)
  passages.add_routes(edit router)
  suggestions.add_routes(edit router)
  replies.add_routes(edit router)
  router.health("/healthz", () => true)
}

fn sign_in(request: http.SignInRequest) -> auth.SignIn<Text> {
  members.identify_caller(request, database.members())
}

// HOSTS lists the names that the server answers to, DATA is the folder for its data, and COACH_CODE
// is what a member needs to open a studio.
pub fn main() {
  // No request is answered from notes that an earlier release read differently.
  claim before http.serve { state.reread_notes returned _ }

  system.private_file_modes()  // so that this machine's other users can't read what it saves
  host = settings.host("HOST") else "127.0.0.1"
  port = settings.port("PORT") else 8080

  http_config = http.Config { max_body: 131_072 }

  // Check the settings first, since opening the data may upgrade it, and that can't be undone.
  http_config.validate(host)
  policy = approval.read_policy(host)
  with settings.Given = settings.give(policy), saved_state.Store = database.open() {
    state.reread_notes()
    cores.each(config.core_count(port), _ => {
      http.serve(
        host,
        port,
        http_config,
        sign_in,
        refusals.respond,
        add_routes,
        store: database.upkeep(),
      )
    })
  }
}
