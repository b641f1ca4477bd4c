// Who may do what. Handlers look inside rows only through these functions.
import error
import server/http { SignedIn }
import server/private_rows { Private, Reader }
import ./note { Note }
import ./state { Piece, Reply, State, Student, Studio }

// The coach of a studio, or one of her students.
pub check Viewer { reader: Reader, id: Text }

// To anyone else, the studio doesn't exist.
pub fn viewer_for(state: State, caller: SignedIn<Text>, studio: Str) -> Viewer {
  claim if succeeds { result.id == caller.id and result.reader.owner == studio }
  claim if succeeds {
    caller.id == studio or state.students.has((studio, caller.id))
  }

  belongs = caller.id == studio or state.students.has((studio, caller.id))
  if not belongs or not state.studios.has(studio) { fail error.not_found() }
  Viewer { reader: private_rows.read_as(studio), id: caller.id }
}

pub fn coach_for(state: State, caller: SignedIn<Text>, studio: Str) -> Viewer {
  claim if succeeds { caller.id == studio }

  viewer = viewer_for(state, caller, studio)
  if not viewer.is_coach() {
    fail error.forbidden("only the coach may do that", code: "not_coach")
  }

  viewer
}

pub spec fn Viewer.studio_id(self) -> Text { @reader.owner }
pub spec fn Viewer.caller_id(self) -> Text { @id }

fn Viewer.is_coach(self) -> Bool { @id == @reader.owner }

fn Viewer.may_see_student(self, student: Str) -> Bool { @is_coach() or @id == student }

pub fn Viewer.key(self, id: Str) -> (Text, Text) { (@reader.owner, id) }

fn Viewer.open<T: Copy>(self, stored: Private<T>?) -> T {
  error.found(stored).read(@reader) else panic("a row is stored under its own studio")
}

pub fn Viewer.studio(self, state: State) -> Studio { @open(state.studios.get(@reader.owner)) }

pub fn Viewer.piece(self, state: State, id: Str) -> Piece { @open(state.pieces.get(@key(id))) }

// To a student, a draft doesn't exist.
pub fn Viewer.note(self, state: State, id: Str) -> Note {
  claim if succeeds and result.is_draft { @id == @reader.owner }

  if @is_coach() {
    @open(state.notes.get(@key(id)))
  } else {
    error.found(@published_note(state, id))
  }
}

// Returns none for a draft, even to the coach.
pub fn Viewer.published_note(self, state: State, id: Str) -> Note? {
  claim if succeeds and result is some(note) { not note.is_draft }
  claim if state.notes.row((@reader.owner, id))?.read(@reader) is some(stored) {
    if not stored.is_draft { succeeds and result == stored }
  }

  found = @open(state.notes.get(@key(id)))
  if found.is_draft { none } else { found }
}

// A note keeps its replies when it goes back to being a draft, but only the coach gets its text.
pub fn Viewer.note_text(self, state: State, id: Str) -> Text? {
  claim if state.notes.row((@reader.owner, id))?.read(@reader) is some(stored) {
    succeeds
      and if stored.is_draft and @id != @reader.owner {
        result is none
      } else {
        result == stored.text
      }
  }

  if @is_coach() { @note(state, id).text } else { @published_note(state, id)?.text }
}

// To a student, the other students don't exist.
pub fn Viewer.student(self, state: State, id: Str) -> Student {
  claim if succeeds { @id == id or @id == @reader.owner }

  if not @may_see_student(id) { fail error.not_found() }
  @open(state.students.get(@key(id)))
}

pub fn Viewer.reply(self, state: State, id: Str) -> Reply {
  claim if succeeds { @id == result.student or @id == @reader.owner }
  claim if state.replies.row((@reader.owner, id))?.read(@reader) is some(stored) {
    if @id == stored.student or @id == @reader.owner { succeeds and result == stored }
  }

  found = @open(state.replies.get(@key(id)))
  if not @may_see_student(found.student) { fail error.not_found() }
  found
}
