import tasks
import server/scenarios { day, wait }
import /src/scenes { Lesson, open_lesson, open_studio, reply_json, sign_up, spot, with_server }

with scenarios

test "a student enrolls once" {
  with_server(() => {
    studio = open_studio("cora")
    sam = studio.enroll("sam")
    for client in [sam.client, studio.coach] {
      expect client.post("{studio.path}/students", studio.invite()).text_at("error") == "enrolled"
    }

    expect studio.get("/students").text_at("items.0.name") == "sam"
    expect studio.coach.get("/studios").text_at("coaching.name") == "cora's studio"
    expect sam.client.get("/studios").text_at("studying.items.0.name") == "cora's studio"
  })
}

test "an invitation ends when it expires or is withdrawn" {
  with_server(() => {
    (studio, sam) = (open_studio("cora"), sign_up("sam"))
    code = studio.invite()
    if each(true, false) {
      wait(day * 7)
    } else {
      _ = studio.coach.delete("{studio.path}/invitations")
    }

    expect sam.post("{studio.path}/students", code).text_at("error") == "bad_code"
  })
}

test "an invitation works for seven days, even if others are made" {
  with_server(() => {
    (studio, sam) = (open_studio("cora"), sign_up("sam"))
    code = studio.invite()
    wait(day * 7 - 1m)
    _ = studio.invite()
    expect sam.post("{studio.path}/students", code).status() == 201
  })
}

test "invitations that have expired don't count toward the 200" {
  with_server(() => {
    studio = open_studio("cora")
    for _ in 0..200 { expect studio.post("/invitations", "").status() == 201 }
    expect studio.post("/invitations", "").status() == 409
    wait(day * 7)
    expect studio.post("/invitations", "").status() == 201
  })
}

test "when two people use one code at once, only one is enrolled" {
  with_server(() => {
    (studio, people) = (open_studio("cora"), [sign_up("sam"), sign_up("tia")])
    code = studio.invite()
    statuses = simulate(only: [], () => {
      tasks.map_index(2, i => people[i].post("{studio.path}/students", code).status())
    })

    expect statuses.sorted() == [201, 404]
  })
}

test "a student can leave, but can't list, invite or remove others" {
  with_server(() => {
    studio = open_studio("cora")
    (sam, tia) = (studio.enroll("sam"), studio.enroll("tia"))
    expect sign_up("uma").get("{studio.path}/students").status() == 404
    expect sam.client.get("{studio.path}/students").status() == 403
    expect sam.client.post("{studio.path}/invitations", "").status() == 403
    expect sam.client.delete(tia.path).status() == 404
    expect sam.client.delete(sam.path).status() == 204
    expect studio.get("/students").int_at("items.size") == 1
  })
}

test "a student who leaves and enrolls again starts with nothing" {
  with_server(() => {
    Lesson { studio, sam, song } = open_lesson("ich = ʔɪç", "de")
    note = studio.add_note("Not ʃ", [spot(song, 1, 3)]).text_at("id")
    expect sam.client.post("{sam.path}/replies", reply_json(note, "It's hard")).status() == 201
    expect sam.schedule("2027-04-01T19:30:00Z", [song]).status() == 201
    expect sam.client.delete(sam.path).status() == 204
    expect sam.client.get("{studio.path}/pieces").status() == 404

    expect sam.client.post("{studio.path}/students", studio.invite()).status() == 201
    shown = sam.client.get(sam.path)
    expect shown.json_at("pieces") == "[]" and shown.json_at("performances") == "[]"
    for list in ["passages", "replies"] {
      expect sam.client.get("{sam.path}/{list}").body == `{"items":[],"next":null}`
    }
  })
}

test "closing an account ends its enrollments and its studio" {
  with_server(() => {
    studio = open_studio("cora")
    (sam, tia) = (studio.enroll("sam"), studio.enroll("tia"))
    expect sam.client.delete("/me").status() == 204
    wait(1m)
    expect studio.get("/students").int_at("items.size") == 1
    expect studio.coach.delete("/me").status() == 204
    wait(1m)
    expect tia.client.get("/studios").int_at("studying.items.size") == 0
  })
}
