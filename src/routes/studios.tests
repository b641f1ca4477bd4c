import server/scenarios { Reply, TestClient, start }
import /src/scenes { open_studio, sign_up, with_server }

with scenarios

const coach_code = "twenty-letters-long!"

data Application is Json { name: Text = "Lieder", code: Text? }

fn ask_to_coach(member: TestClient, code: Str?) -> Reply {
  member.post("/studios", json.encode(Application { code }))
}

fn is_not_approved(reply: Reply) -> Bool {
  reply.status() == 403 and reply.text_at("error") == "not_approved"
}

test "a coach needs the operator's code, and her student only needs an invitation" {
  with_server(() => {
    start(["COACH_CODE={coach_code}"])
    coach = sign_up("cora")
    expect is_not_approved(ask_to_coach(coach, none))
    expect is_not_approved(ask_to_coach(coach, "twenty-letters-long?"))
    expect coach.get("/studios").json_at("coaching") == "null"

    opened = ask_to_coach(coach, coach_code)
    expect opened.status() == 201
    sam = scenes.Studio { coach, path: "/studios/{opened.text_at("id")}" }.enroll("sam")
    expect sam.client.get(sam.path).status() == 200
  })
}

test "once a server with no code has a name, its studios carry on and no more are opened" {
  with_server(() => {
    studio = open_studio("cora")
    start(["HOSTS=diction.example"])
    studio.enroll("sam").learn(studio.add_piece("Lied", ["ich = ʔɪç"]))
    expect is_not_approved(ask_to_coach(sign_up("dan"), none))
  })
}
