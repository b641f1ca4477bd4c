// The rules that every change has to follow.
part of state

pub State is saved_state.Stored {
  keeps_members = true

  fn rules(before: State, after: State, edit tx: Tx) {
    // A new table won't compile until it's listed here.
    State { studios, invitations, students, pieces, notes, replies, phonetics_version: _ } = after
    user = copy tx.user_id

    is_rereading = user.is_empty() and before.phonetics_version != current_phonetics_version
    only_coach = studios.all_changes(before.studios, (studio, _, _) => studio == user)
      and pieces.all_changes(before.pieces, ((studio, _), _, _) => studio == user)
      and notes.all_changes(before.notes, ((studio, _), _, _) => studio == user or is_rereading)
    tx.guard_rule("only its coach changes a studio, its pieces and its notes", only_coach)

    coach_invites = invitations.all_changes(before.invitations, ((studio, _), _, new) => {
      new is none or studio == user
    })

    tx.guard_rule("only the coach invites", coach_invites)

    coach_or_self = students.all_changes(before.students, ((studio, student), old_row, _) => {
      used_invitation = invitations.count_under(studio) < before.invitations.count_under(studio)
      if old_row is none {
        student == user and used_invitation
      } else {
        student == user or studio == user
      }
    })

    tx.guard_rule(
      "a student enrolls by invitation, and is changed by them or the coach",
      coach_or_self,
    )

    pieces_exist = students.all_changes(before.students, ((studio, _), _, new) => {
      stored = new else return true
      stored.read(private_rows.read_as(studio)) is some(student)
        and student.repertoire.pieces.all(piece => pieces.has((studio, piece)))
    })

    pieces_stay = pieces.all_changes(before.pieces, (key, _, new) => {
      new is not none or students.count_by(it => it.piece, key) == 0
    })

    tx.guard_rule("a repertoire has only its studio's pieces", pieces_exist and pieces_stay)

    listed_once = students.all_changes(before.students, ((studio, _), _, new) => {
      stored = new else return true
      stored.read(private_rows.read_as(studio)) is some(student)
        and student.repertoire.lists_each_piece_once()
    })

    tx.guard_rule("a repertoire lists each piece once, including its programs'", listed_once)

    tx.guard_rule(
      "the lyrics don't change under a mark",
      pieces.all_changes(before.pieces, (key, _, _) => after.has_marked_places(key)),
      message: "A note marks a spot that this would change. Unmark it, or delete the note, first.",
    )

    same_language = notes.all_changes(before.notes, ((studio, _), old_row, new) => {
      (some(was), some(now)) = (old_row, new) else return true
      reader = private_rows.read_as(studio)
      was.read(reader)?.language() == now.read(reader)?.language()
    })

    tx.guard_rule("a note keeps its language", same_language)

    own_thread = replies.all_changes(before.replies, ((studio, _), old_row, new) => {
      stored = new else old_row else return true
      stored.read(private_rows.read_as(studio)) is some(reply)
        and (user == studio or user == reply.student)
        and (new is none or (old_row is none and reply.author == user))
    })

    tx.guard_rule("only its student and the coach write or delete a reply", own_thread)

    not_to_draft = replies.all_changes(before.replies, ((studio, _), _, new) => {
      reader = private_rows.read_as(studio)
      reply = new?.read(reader) else return true
      notes.get((studio, reply.note))?.read(reader)?.is_draft != true
    })

    tx.guard_rule("nobody replies to a draft", not_to_draft)
    guard_quotas(before, after, edit tx)
  }
}

// Whether each place that a note marks in this piece is still there, just as it was.
fn State.has_marked_places(self, key: InStudio) -> Bool {
  (studio, piece) = key
  reader = private_rows.read_as(studio)
  var missing = Set<Place>()
  for row in @notes.all_with_key(it => it.marked_piece, key) {
    stored = row.value()
    note = stored.read(reader) else panic("a row is stored under its own studio")
    missing.extend(note.marks().places().filter(place => place.spot.piece == piece))
  }

  stored = @pieces.get(key) else return missing.is_empty()
  revised = stored.read(reader) else panic("a row is stored under its own studio")
  for line in 1..=revised.lyrics.lines.size {
    for place in revised.lyrics.places(piece, line) { _ = missing.swap_remove(place) }
  }

  missing.is_empty()
}
