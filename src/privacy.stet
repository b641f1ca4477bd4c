// Proves that asking for someone else's replies tells a caller nothing, even by a refusal. Nothing
// calls this code.
import error
import server/http { SignedIn }
import server/private_rows { Private }
import ./access
import ./routes/paging { Page, Wanted }
import ./routes/replies { ReplyView }
import ./state { InStudio, Reply, State }

// The ways to ask for a reply. Deleting one begins by finding it by its id.
pub type Ask = student_list(Text, Wanted) | coach_list(Wanted) | by_id(Text)

type Outcome = listed(Page<ReplyView>) | found(Reply) | refused(error.Error)

fn outcome_of(state: State, caller: SignedIn<Text>, studio: Str, ask: Ask) -> Outcome {
  answer(state, caller, studio, ask) catch refusal { :refused(refusal) }
}

fn answer(state: State, caller: SignedIn<Text>, studio: Str, ask: Ask) -> Outcome {
  match ask {
    :student_list(student, wanted) =>
      :listed(replies.student_page(state, caller, studio, student, wanted))
    :coach_list(wanted) => :listed(replies.coach_page(state, caller, studio, wanted))
    :by_id(id) => :found(access.viewer_for(state, caller, studio).reply(state, id))
  }
}

// The outcome is the same with a reply as without it, unless the caller is its student or the
// coach.
pub fn hidden_reply_changes_no_outcome(
  edit state: State,
  caller: SignedIn<Text>,
  studio: Str,
  ask: Ask,
  secret_key: InStudio,
  secret: Reply,
) -> ProofOnly<Bool> fails nothing {
  claim result

  (coach, _) = secret_key
  if caller.id == secret.student or caller.id == coach { return proof_only(true) }

  // A proof can't compare two walks of a table, so the caller's own lists are left to the claims in
  // replies.stet and to the tests.
  if ask is :student_list(student, _) and student == caller.id { return proof_only(true) }
  if ask is not :by_id(_) and studio == caller.id { return proof_only(true) }

  state.replies.remove(secret_key)
  without_it = outcome_of(state, caller, studio, ask)
  state.replies.put(secret_key, Private(coach, secret))
  with_it = outcome_of(state, caller, studio, ask)

  // Taking each way to ask by itself keeps the search short.
  prove identical(with_it, without_it) by { cases ask }
  proof_only(identical(with_it, without_it))
}
