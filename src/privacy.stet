// Proves that asking for someone else's replies tells a caller nothing, even by a refusal. Nothing
// calls this code. Each function asks without a reply and then with it, for a caller who is neither
// its student nor its coach.
//
// A proof can't compare two walks of a table, so the caller's own lists are left to the claims in
// replies.stet and to the tests.
import error
import server/http { SignedIn }
import server/private_rows { Private }
import ./access
import ./routes/paging { Wanted }
import ./routes/replies
import ./state { Reply, State }

pub data Secret { coach: Text, id: Text, reply: Reply }

fn Secret.is_shared_with(self, caller: SignedIn<Text>) -> Bool {
  caller.id == @reply.student or caller.id == @coach
}

fn Secret.remove_from(self, edit state: State) { state.replies.remove((@coach, @id)) }

fn Secret.add_to(self, edit state: State) {
  state.replies.put((@coach, @id), Private(@coach, @reply))
}

type Outcome<T> = answered(T) | refused(error.Error)

fn outcome<T>(ask: fn() -> T fails error.Error) -> Outcome<T> {
  :answered(ask() catch refusal { return :refused(refusal) })
}

// Deleting a reply begins with this lookup.
pub fn is_hidden_by_id(
  edit state: State,
  secret: Secret,
  caller: SignedIn<Text>,
  studio: Str,
  id: Str,
) -> ProofOnly<Bool> fails nothing {
  claim result

  if secret.is_shared_with(caller) { return proof_only(true) }
  secret.remove_from(edit state)
  without_it = outcome(() => access.viewer_for(state, caller, studio).reply(state, id))
  secret.add_to(edit state)
  with_it = outcome(() => access.viewer_for(state, caller, studio).reply(state, id))
  proof_only(identical(with_it, without_it))
}

pub fn is_hidden_in_student_list(
  edit state: State,
  secret: Secret,
  caller: SignedIn<Text>,
  studio: Str,
  student: Str,
  wanted: Wanted,
) -> ProofOnly<Bool> fails nothing {
  claim result

  is_own_list = caller.id == student or caller.id == studio
  if secret.is_shared_with(caller) or is_own_list { return proof_only(true) }
  secret.remove_from(edit state)
  without_it = outcome(() => replies.student_page(state, caller, studio, student, wanted))
  secret.add_to(edit state)
  with_it = outcome(() => replies.student_page(state, caller, studio, student, wanted))
  proof_only(identical(with_it, without_it))
}

pub fn is_hidden_in_coach_list(
  edit state: State,
  secret: Secret,
  caller: SignedIn<Text>,
  studio: Str,
  wanted: Wanted,
) -> ProofOnly<Bool> fails nothing {
  claim result

  is_own_list = caller.id == studio
  if secret.is_shared_with(caller) or is_own_list { return proof_only(true) }
  secret.remove_from(edit state)
  without_it = outcome(() => replies.coach_page(state, caller, studio, wanted))
  secret.add_to(edit state)
  with_it = outcome(() => replies.coach_page(state, caller, studio, wanted))
  proof_only(identical(with_it, without_it))
}
