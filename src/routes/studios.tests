import server/scenarios {
  Reply, TestClient, checkpoint, count_writes_containing, run_command, start,
}
import /src/main
import /src/scenes { open_studio, sign_up, with_server }

with scenarios

const coach_code = "twenty-letters-long!"

data Application is Json { name: Text = "Lieder", code: Text? }

fn ask_to_coach(member: TestClient, code: Str?) -> Reply {
  member.post("/studios", json.encode(Application { code }))
}

fn is_not_approved(reply: Reply) -> Bool {
  reply.status() == 403 and reply.text_at("error") == "not_approved"
}

test "a coach needs the operator's code, and her student only needs an invitation" {
  with_server(() => {
    start(["COACH_CODE={coach_code}"])
    coach = sign_up("cora")
    expect is_not_approved(ask_to_coach(coach, none))
    expect is_not_approved(ask_to_coach(coach, "twenty-letters-long?"))
    expect coach.get("/studios").json_at("coaching") == "null"

    opened = ask_to_coach(coach, coach_code)
    expect opened.status() == 201
    sam = scenes.Studio { coach, path: "/studios/{opened.text_at("id")}" }.enroll("sam")
    expect sam.client.get(sam.path).status() == 200
  })
}

test "once a server with no code has a name, its studios carry on and no more are opened" {
  with_server(() => {
    studio = open_studio("cora")
    start(["HOSTS=diction.example"])
    studio.enroll("sam").learn(studio.add_piece("Lied", ["ich = ʔɪç"]))
    expect is_not_approved(ask_to_coach(sign_up("dan"), none))
  })
}

test "the server doesn't start with a code of under 16 characters" {
  code = each("short", "fifteen-letters", "fünfzehn-Zöpfe!")
  scenarios.run(main.main, autostart: false, () => {
    ended = run_command("COACH_CODE={code}")
    expect ended.exit_code == 2 and ended.stderr.contains("COACH_CODE: must have at least 16")
    expect not ended.stderr.contains(code) and not ended.stdout.contains(code)

    start(["COACH_CODE=sixteen-letters!"])
    expect ask_to_coach(sign_up("cora"), "sixteen-letters!").status() == 201
  })
}

test "the code is never in a response, the log or the data" {
  with_server(() => {
    since = checkpoint()
    start(["COACH_CODE={coach_code}"])
    coach = sign_up("cora")
    replies = [
      ask_to_coach(coach, none),
      ask_to_coach(coach, "{coach_code}?"),
      coach.post("/studios", json.encode(Application { name: " ", code: coach_code })),
      coach.post("/studios", json.object().put("code", coach_code).finish().trim_suffix("}")),
      ask_to_coach(coach.with_header("idempotency-key", "opening"), coach_code),
      ask_to_coach(coach, coach_code),
      coach.get("/studios"),
    ]

    expect replies.map(reply => reply.status()) == [403, 403, 400, 400, 201, 409, 200]
    expect not replies.any(reply => reply.contains(coach_code))
    expect since.places_reached(coach_code).is_empty() and count_writes_containing(coach_code) == 0
  })
}

// Where a server listens and what it's called, and whether that keeps it to its own machine.
const addresses: List<(Text, Text, Bool)> = [
  ("", "", true),
  ("127.0.0.1", "", true),
  ("localhost", "", true),
  ("0.0.0.0", "", false),
  ("::", "", false),
  ("", "diction.example", false),
  ("", "localhost", false),
  ("", "*", false),
  ("0.0.0.0", "diction.example", false),
]

test "under any settings, a studio is opened just if the operator allows it" {
  (host, names, is_local) = addresses[each(0..addresses.size)]
  has_code = each(false, true)
  with_server(() => {
    start(["HOST={host}", "HOSTS={names}", "COACH_CODE={if has_code { coach_code } else { "" }}"])
    member = sign_up("cora")
    near_misses: List<Text?> = [
      none,
      "",
      coach_code[..19],
      "{coach_code}!",
      " {coach_code}",
      coach_code.upper_ascii(),
    ]
    var is_coach = false
    for code in near_misses + [coach_code] {
      reply = ask_to_coach(member, code)
      if (has_code and code == coach_code) or (not has_code and is_local) {
        expect reply.status() == if is_coach { 409 } else { 201 }
        is_coach = true
      } else {
        expect is_not_approved(reply)
      }

      expect (member.get("/studios").json_at("coaching") != "null") == is_coach
    }
  })
}
