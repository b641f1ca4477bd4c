// Tests of the whole server, on a simulated network, disk and clock.
import json
import server/access_test { Customer }
import server/request_search
import server/scenarios { kill, start }
import ./scenes { open_studio, piece_json, reply_json, sign_up, spot, with_server }

test "a coach has one studio, which survives a crash" with scenarios {
  with_server(() => {
    studio = open_studio("cora")
    kill()
    start([])
    expect studio.coach.post("/studios", `{"name":"Another"}`).text_at("error") == "has_studio"
    expect sign_up("dan").post("/studios", `{"name":" "}`).status() == 400
  })
}

// The next tests find each route by themselves, and copy the requests that are sent here.
fn set_up_customer(name: Str) -> Customer {
  studio = open_studio(name)
  (student, leaver) = (studio.enroll("{name}-student"), studio.enroll("{name}-leaver"))
  song = studio.add_piece("{name}'s draft", ["ich = ʔɪç"])
  line = "ich dich mich ach doch = ʔɪç dɪç mɪç ʔax dɔx"
  revised = piece_json("{name}'s song", [line, line])
  expect studio.revise_piece(song, revised).status() == 200
  endings = List.filled_by(5, index => spot(song, index + 1, 3))
  note = studio.add_note("{name}'s note", endings[..3], endings[3..]).text_at("id")
  marks = json.object()
    .put("unmark", endings[1..])
    .put("add_examples", endings[..2])
    .put("add_exceptions", endings[3..])
  expect studio.revise(note, marks.finish()).status() == 200
  for singer in [student, leaver] {
    singer.learn(song)
    expect singer.client.delete("{singer.path}/pieces/{song}").status() == 204
    expect singer.schedule("2027-04-01T19:30:00Z", [song]).status() == 201
    reply = reply_json(note, "{name}'s reply")
    expect singer.client.post("{singer.path}/replies", reply).status() == 201
  }

  cursor = studio.get("/notes/{note}/passages?limit=1").text_at("next")
  expect studio.get("/notes/{note}/passages?from={cursor}").status() == 200
  expect student.client.get("{student.path}/passages?from={cursor}").status() == 200
  expect studio.get("/notes/{note}/suggestions?symbol=m").status() == 200
  Customer {
    people: [studio.coach, student.client],
    refused: [
      (student.client, "POST DELETE /studios/:studio/invitations"),
      (student.client, "POST PUT DELETE /studios/:studio/pieces/*"),
      (student.client, "/studios/:studio/notes/*"),
    ],
    leavers: [(leaver.client, studio.coach.new_request("DELETE", leaver.path, ""))],
  }
}

test "each route keeps studios apart" with scenarios {
  set_time_limit(5m)

  // An invitation is meant to work for whoever holds its code, and a coach code is no studio's.
  access_test.run(with_server, set_up_customer, [
    :shared_input("POST /studios/:studio/students", "code"),
    :shared_input("POST /studios", "code"),
  ])
}

test "no sequence of requests breaks a rule" (seed: request_search.Seed) with scenarios {
  set_time_limit(5m)
  request_search.run(with_server, seed, set_up_customer)
}
