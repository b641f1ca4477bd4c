// How many rows a studio can have.
part of state

// Requests may break these rules, and then get 409 with the message.
fn guard_quotas(before: State, after: State, edit tx: Tx) {
  few_invitations = after.invitations.count_under(tx.user_id) <= 200
  tx.guard_rule("invitations", few_invitations, message: "A studio can have 200 open invitations.")

  few_students = after.students.all_changes(before.students, ((studio, _), _, _) => {
    after.students.count_under(studio) <= 200
  })

  tx.guard_rule("students", few_students, message: "A studio can have 200 students.")

  few_pieces = after.pieces.count_under(tx.user_id) <= 1_000
  tx.guard_rule("pieces", few_pieces, message: "A studio can have 1,000 pieces.")

  few_notes = after.notes.count_under(tx.user_id) <= 1_000
  tx.guard_rule("notes", few_notes, message: "A studio can have 1,000 notes.")
}
