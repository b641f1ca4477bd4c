// Removes a student, a note or a closed account, along with the rows that depend on it.
part of state

pub fn State.remove_student(edit self, studio: Str, student: Str) {
  @students.remove((studio, student))
  _ = @replies.remove_range_by(it => it.student, :exactly((studio, student)))
}

pub fn State.remove_note(edit self, studio: Str, note: Str) {
  @notes.remove((studio, note))
  _ = @replies.remove_range_by(it => it.thread, :under((studio, note)))
}

// Deletes some of a closed account's data, and returns whether there may be more.
pub fn State.remove_member_batch(edit self, edit tx: Tx, _member_id: Str) -> Bool {
  // A new table won't compile until it's listed here.
  State {
    studios: _,
    invitations: _,
    students: _,
    pieces: _,
    notes: _,
    replies: _,
    phonetics_version: _,
  } = self

  member = tx.user_id
  if @students.all_with_key(it => it.member, member).limit(1).keys() is [(studio, _)] {
    @remove_student(studio, member)
    return true
  }

  if not @replies.remove_range(:under(member), limit: 1_000).is_empty() { return true }
  @studios.remove(member)
  _ = @invitations.remove_range(:under(member))
  _ = @students.remove_range(:under(member))
  _ = @pieces.remove_range(:under(member))
  _ = @notes.remove_range(:under(member))
  false
}
