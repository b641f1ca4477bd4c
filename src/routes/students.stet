// Students, who enroll in a studio with a code from its coach.
import error
import json { Json }
import sha256
import uuid
import server/http { Request, Response, SignedIn }
import server/private_rows { Private }
import server/verbs { Verbs }
import /src/access
import /src/state { database, Student }
import ./paging { Page, Wanted }

pub fn add_routes(edit router: http.Router<Text>) {
  router.write("POST /studios/:studio/invitations", invite)
  router.write("DELETE /studios/:studio/invitations", withdraw_invitations)
  router.write("POST /studios/:studio/students", enroll)
  router.read("GET /studios/:studio/students", list)
  router.write("DELETE /studios/:studio/students/:student", remove)
}

const invitation_lifetime = 24h * 7

data Invitation is Json { code: Text, expires_at: Moment }

fn invite(caller: SignedIn<Text>, request: Request, studio: Str) -> Response {
  database.write(request, caller, (state, tx) => {
    _ = access.coach_for(state, caller, studio)
    for (key, expires_at) in state.invitations.all().under(studio).to_list() {
      if expires_at <= tx.now { state.invitations.remove(key) }
    }

    new = Invitation {
      code: "{uuid.v4(Random.bytes(16))}",
      expires_at: tx.now + invitation_lifetime,
    }

    state.invitations.insert((studio, sha256.sha256(new.code)), new.expires_at)
    tx.mark_response_secret()
    http.json_of(201, new)
  })
}

fn withdraw_invitations(caller: SignedIn<Text>, request: Request, studio: Str) -> Response {
  database.write(request, caller, (state, _) => {
    _ = access.coach_for(state, caller, studio)
    _ = state.invitations.remove_range(:under(studio))
    http.empty(204)
  })
}

data Enrollment is Json { code: Text }
data StudentView is Json { id: Text, name: Text }

fn enroll(caller: SignedIn<Text>, request: Request, studio: Str, sent: Enrollment) -> Response {
  database.write(request, caller, (state, tx) => {
    hash = sha256.sha256(sent.code)
    is_invited = state.invitations.get((studio, hash)) is some(expires_at) and tx.now < expires_at
    if not is_invited {
      fail error.new(404, "that code is wrong, used or expired", code: "bad_code")
    }

    member = tx.members.get(tx.user_id) else panic("a signed-in caller is a member")
    if member.id == studio or state.students.has((studio, member.id)) {
      fail error.conflict("you already belong to this studio", code: "enrolled")
    }

    state.invitations.remove((studio, hash))
    state.students.insert((studio, member.id), Private(studio, Student { name: member.name }))
    http.json_of(201, StudentView { id: member.id, name: member.name })
  })
}

fn list(
  caller: SignedIn<Text>,
  request: Request,
  studio: Str,
  wanted: Wanted,
) -> Page<StudentView> {
  database.read(request, state => {
    coach = access.coach_for(state, caller, studio)
    rows = state.students.all().under(studio)
    paging.reply(rows.page(wanted.from, wanted.limit, ((_, id), _) => {
      StudentView { id, name: coach.student(state, id).name }
    }))
  })
}

// The coach can remove a student, and a student can leave.
fn remove(caller: SignedIn<Text>, request: Request, studio: Str, student: Str) -> Response {
  database.write(request, caller, (state, _) => {
    _ = access.viewer_for(state, caller, studio).student(state, student)
    state.remove_student(studio, student)
    http.empty(204)
  })
}
