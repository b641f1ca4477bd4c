// The rules that every change has to follow.
part of state

pub State is saved_state.Stored {
  keeps_members = true

  fn rules(before: State, after: State, edit tx: Tx) {
    // A new table won't compile until it's listed here.
    State {
      studios: _,
      invitations: _,
      students: _,
      pieces: _,
      notes: _,
      replies: _,
      phonetics_version: _,
    } = after

    change = Change { before, after, user: tx.user_id }
    tx.guard_rule(
      "only its coach changes a studio, its pieces and its notes",
      change.only_coach_changes_studio(),
    )

    tx.guard_rule("only the coach invites", change.only_coach_invites())
    tx.guard_rule(
      "a student enrolls by invitation, and is changed by them or the coach",
      change.only_self_or_coach_changes_student(),
    )

    tx.guard_rule("a repertoire has only its studio's pieces", change.keeps_pieces_in_studio())
    tx.guard_rule(
      "a repertoire lists each piece once, including its programs'",
      change.lists_each_piece_once(),
    )

    tx.guard_rule(
      "the lyrics don't change under a mark",
      change.keeps_marked_lyrics(),
      message: "A note marks a spot that this would change. Unmark it, or delete the note, first.",
    )

    tx.guard_rule("a note keeps its language", change.keeps_note_languages())
    tx.guard_rule(
      "only its student and the coach write or delete a reply",
      change.only_own_thread_changes(),
    )

    tx.guard_rule("nobody replies to a draft", change.has_no_reply_to_draft())
    guard_quotas(before, after, edit tx)
  }
}

// Each rule is a method of this. `user` is who the change is made for, or "" for the server itself.
data Change { before: read State, after: read State, user: Text }

fn Change.only_coach_changes_studio(self) -> Bool {
  is_rereading = @user.is_empty() and @before.phonetics_version != current_phonetics_version
  @after.studios.all_changes(@before.studios, (studio, _, _) => studio == @user)
    and @after.pieces.all_changes(@before.pieces, ((studio, _), _, _) => studio == @user)
    and @after.notes.all_changes(@before.notes, ((studio, _), _, _) => {
      studio == @user or is_rereading
    })
}

fn Change.only_coach_invites(self) -> Bool {
  @after.invitations.all_changes(@before.invitations, ((studio, _), _, new) => {
    new is none or studio == @user
  })
}

fn Change.only_self_or_coach_changes_student(self) -> Bool {
  @after.students.all_changes(@before.students, ((studio, student), old_row, _) => {
    if old_row is not none { return student == @user or studio == @user }
    student == @user
      and @after.invitations.count_under(studio) < @before.invitations.count_under(studio)
  })
}

// This can be broken by saving a student, or by removing a piece.
fn Change.keeps_pieces_in_studio(self) -> Bool {
  pieces_exist = @after.students.all_changes(@before.students, ((studio, _), _, new) => {
    stored = new else return true
    read_row(stored, studio) is some(student)
      and student.repertoire.pieces.all(piece => @after.pieces.has((studio, piece)))
  })

  pieces_stay = @after.pieces.all_changes(@before.pieces, (key, _, new) => {
    new is not none or @after.students.count_by(it => it.piece, key) == 0
  })

  pieces_exist and pieces_stay
}

fn Change.lists_each_piece_once(self) -> Bool {
  @after.students.all_changes(@before.students, ((studio, _), _, new) => {
    stored = new else return true
    read_row(stored, studio) is some(student) and student.repertoire.lists_each_piece_once()
  })
}

fn Change.keeps_marked_lyrics(self) -> Bool {
  @after.pieces.all_changes(@before.pieces, (key, _, _) => @after.has_marked_places(key))
}

// Whether each place that a note marks in this piece is still there, just as it was.
fn State.has_marked_places(self, key: InStudio) -> Bool {
  (studio, piece) = key
  var missing = Set<Place>()
  for row in @notes.all_with_key(it => it.marked_piece, key) {
    stored = row.value()
    note = open_row(stored, studio)
    missing.extend(note.marks().places().filter(place => place.spot.piece == piece))
  }

  stored = @pieces.get(key) else return missing.is_empty()
  revised = open_row(stored, studio)
  for line in 1..=revised.lyrics.lines.size {
    for place in revised.lyrics.places(piece, line) { _ = missing.swap_remove(place) }
  }

  missing.is_empty()
}

fn Change.keeps_note_languages(self) -> Bool {
  @after.notes.all_changes(@before.notes, ((studio, _), old_row, new) => {
    (some(was), some(now)) = (old_row, new) else return true
    read_row(was, studio)?.language() == read_row(now, studio)?.language()
  })
}

// A reply is added in its author's own name, and is never edited.
fn Change.only_own_thread_changes(self) -> Bool {
  @after.replies.all_changes(@before.replies, ((studio, _), old_row, new) => {
    stored = new else old_row else return true
    read_row(stored, studio) is some(reply)
      and (@user == studio or @user == reply.student)
      and (new is none or (old_row is none and reply.author == @user))
  })
}

fn Change.has_no_reply_to_draft(self) -> Bool {
  @after.replies.all_changes(@before.replies, ((studio, _), _, new) => {
    stored = new else return true
    reply = read_row(stored, studio) else return true
    note = @after.notes.get((studio, reply.note)) else return true
    read_row(note, studio)?.is_draft != true
  })
}
