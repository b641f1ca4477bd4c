import tasks
import server/scenarios { TestClient, anonymous, kill, start }
import server/two_worlds
import /src/diction/lyrics { Spot }
import /src/scenes {
  Lesson, Student, Studio, open_lesson, open_studio, piece_json, read_pages, reply_json, spot,
  with_server,
}

with scenarios

fn post_note(studio: Studio) -> Text {
  song = studio.add_piece("Lied", ["ich = ʔɪç"])
  studio.add_note("Not ʃ", [spot(song, 1, 3)]).text_at("id")
}

test "a student and the coach see their replies, and another student doesn't" {
  with_server(() => {
    studio = open_studio("cora")
    (sam, tia, note) = (studio.enroll("sam"), studio.enroll("tia"), post_note(studio))
    path = "{sam.path}/replies"
    id = sam.client.post(path, reply_json(note, "It's hard")).text_at("id")
    expect studio.coach.post(path, reply_json(note, "Whisper it")).status() == 201

    seen = sam.client.get(path)
    expect seen.text_at("items.0.text") == "Whisper it" and seen.text_at("items.1.id") == id
    expect studio.coach.get(path).body == seen.body and studio.get("/replies").body == seen.body

    expect tia.client.get("{tia.path}/replies").int_at("items.size") == 0
    expect tia.client.get(path).status() == 404
    expect tia.client.get("{studio.path}/replies").status() == 403
    expect tia.client.post(path, reply_json(note, "Me too")).status() == 404
    expect tia.client.delete("{studio.path}/replies/{id}").status() == 404
    expect sam.client.delete("{studio.path}/replies/{id}").status() == 204
    expect sam.client.get(path).int_at("items.size") == 1
  })
}

test "a student can delete the coach's reply in their own thread" {
  with_server(() => {
    studio = open_studio("cora")
    (sam, note) = (studio.enroll("sam"), post_note(studio))
    id = studio.coach.post("{sam.path}/replies", reply_json(note, "Whisper it")).text_at("id")
    expect sam.client.delete("{studio.path}/replies/{id}").status() == 204
    expect studio.get("/replies").int_at("items.size") == 0
  })
}

// A lesson with a second student. Their piece has a note on the ç of "ich", and one on the t of
// "nicht".
data Duet { studio: Studio, sam: Student, tia: Student, song: Text, forward: Text, release: Text }

fn open_duet() -> Duet {
  Lesson { studio, sam, song } = open_lesson("ich nicht = ʔɪç nɪçt", "de")
  tia = studio.enroll("tia")
  tia.learn(song)
  forward = studio.add_note("Keep it forward.", [spot(song, 1, 3)]).text_at("id")
  release = studio.add_note("Release the t.", [spot(song, 2, 4)]).text_at("id")
  Duet { studio, sam, tia, song, forward, release }
}

// Returns a whole list of replies, and expects each page before its last to be full.
fn listed(reader: TestClient, owner_path: Str, limit: Int = 50) -> List<ReplyView> {
  pages = read_pages<ReplyView>(reader, "{owner_path}/replies", limit)
  expect pages[..pages.size - 1].all(page => page.size == limit)
  pages.flat_map(page => page)
}

test "a reply is shown in the same way when it's posted and in both lists" {
  with_server(() => {
    Duet { studio, sam, forward, .. } = open_duet()
    posted = sam.client.post("{sam.path}/replies", reply_json(forward, "I lose it."))
    expect posted.status() == 201 and posted.text_at("text") == "I lose it."
    expect posted.text_at("note_text") == "Keep it forward."
    expect posted.text_at("student_name") == "sam"
    for list in [studio.get("/replies"), sam.client.get("{sam.path}/replies")] {
      expect list.int_at("items.size") == 1 and list.json_at("items.0") == posted.body
    }
  })
}

test "each reply is shown with its own thread, even if the coach wrote it" {
  with_server(() => {
    Duet { studio, sam, tia, forward, release, .. } = open_duet()
    expect tia.client.post("{tia.path}/replies", reply_json(release, "How?")).status() == 201
    expect sam.client.post("{sam.path}/replies", reply_json(forward, "I lose it.")).status() == 201
    answer = studio.coach.post("{tia.path}/replies", reply_json(release, "Gently."))

    all = listed(studio.coach, studio.path)
    expect all.map(item => item.student_name) == ["tia", "sam", "tia"]
    expect all.map(item => item.note_text)
      == ["Release the t.", "Keep it forward.", "Release the t."]
    expect all[0] == json.decode<ReplyView>(answer.body)
    expect "/studios/{all[0].author}" == studio.path
    expect listed(studio.coach, studio.path, limit: 1) == all
    expect listed(tia.client, tia.path) == [all[0], all[2]]
    expect listed(sam.client, sam.path) == [all[1]]
  })
}

test "a reply shows its note's latest wording, and not one that was refused" {
  with_server(() => {
    Duet { studio, sam, song, forward, .. } = open_duet()
    posted = sam.client.post("{sam.path}/replies", reply_json(forward, "I lose it."))
    shown = ReplyView {
      ..json.decode<ReplyView>(posted.body),
      note_text: "Think of the h in huge.",
    }

    expect studio.revise(forward, `{"text":"Think of the h in huge."}`).status() == 200
    expect_only_reply(studio, sam, shown)

    ich: List<Spot> = [spot(song, 1, 3)]
    clashing = json.object().put("text", "Smile.").put("add_exceptions", ich).finish()
    refused = studio.revise(forward, clashing)
    expect refused.status() == 409 and refused.text_at("error") == "clash"
    expect_only_reply(studio, sam, shown)

    kill()
    start([])
    expect_only_reply(studio, sam, shown)
  })
}

fn expect_only_reply(studio: Studio, student: Student, reply: ReplyView) {
  expect listed(studio.coach, studio.path) == [reply]
  expect listed(student.client, student.path) == [reply]
}

test "a reply shows its note's text after the piece is dropped" {
  with_server(() => {
    Duet { sam, song, forward, .. } = open_duet()
    expect sam.client.post("{sam.path}/replies", reply_json(forward, "I lose it.")).status() == 201
    expect sam.client.delete("{sam.path}/pieces/{song}").status() == 204
    expect sam.client.get("{sam.path}/passages").int_at("items.size") == 0
    expect listed(sam.client, sam.path).map(item => item.note_text) == ["Keep it forward."]
  })
}

test "a repeated post keeps the first wording, while the list has the new one" {
  with_server(() => {
    Duet { studio, sam, forward, .. } = open_duet()
    (sender, body) = (sam.client.with_header("idempotency-key", "a"), reply_json(forward, "Hm"))
    first = sender.post("{sam.path}/replies", body)
    expect studio.revise(forward, `{"text":"Smile."}`).status() == 200

    repeat = sender.post("{sam.path}/replies", body)
    expect repeat.status() == 201 and repeat.body == first.body
    expect repeat.text_at("note_text") == "Keep it forward."
    expect listed(sam.client, sam.path).map(item => item.note_text) == ["Smile."]
  })
}

test "a long note is shown whole, and doesn't shorten a page" {
  with_server(() => {
    Duet { studio, sam, song, .. } = open_duet()
    longest = "𝄞".repeat(2_000)
    for _ in 0..5 {
      body = reply_json(studio.add_note(longest, [spot(song, 1, 3)]).text_at("id"), "Hm")
      for _ in 0..41 {
        expect sam.client.post("{sam.path}/replies", body).status() == 201
      }
    }

    all = listed(studio.coach, studio.path, limit: 200)
    expect all.size == 205 and all.all(item => item.note_text == longest)
    expect listed(sam.client, sam.path, limit: 200) == all
  })
}

// Each outsider has a run of their own, since the requests grow quickly with the ids in a scene.
fn expect_hidden_from(make_outsider: fn(Studio, Student) -> TestClient) {
  two_worlds.run(with_server, worlds => {
    studio = open_studio("cora")
    (sam, note) = (studio.enroll("sam"), post_note(studio))
    outsider = make_outsider(studio, sam)
    _ = worlds.secretly(
      owner: sam.client,
      outsiders: [outsider],
      () => sam.client.post("{sam.path}/replies", reply_json(note, "lisp")),
    )

    // The test makes up every other request, but not these two.
    song = studio.get("/pieces").text_at("items.0.id")
    _ = outsider.put("{studio.path}/pieces/{song}", piece_json("Lied", ["ich = ʔɪç"]))
    _ = Student { client: outsider, path: sam.path }.schedule("2027-04-01T19:30:00Z", [song])
  })
}

test "a guest can't tell that a student has replied" {
  set_time_limit(15m)
  expect_hidden_from((_, _) => anonymous())
}

test "a classmate can't tell that a student has replied" {
  set_time_limit(15m)
  expect_hidden_from((studio, _) => studio.enroll("tia").client)
}

test "a student's other coach can't tell that they have replied" {
  set_time_limit(15m)
  expect_hidden_from((_, sam) => {
    other = open_studio("dana")
    expect sam.client.post("{other.path}/students", other.invite()).status() == 201
    other.coach
  })
}

// privacy.stet's proof leaves out a student's own list, and their writes.
test "a classmate's full thread changes neither a student's own pages nor their room" {
  with_server(() => {
    studio = open_studio("cora")
    (sam, tia, note) = (studio.enroll("sam"), studio.enroll("tia"), post_note(studio))
    (own_path, others_path) = ("{tia.path}/replies", "{sam.path}/replies")
    expect tia.client.post(own_path, reply_json(note, "First")).status() == 201
    expect studio.coach.post(own_path, reply_json(note, "Second")).status() == 201
    before = tia.client.get("{own_path}?limit=1")

    for _ in 0..25 {
      expect sam.client.post(others_path, reply_json(note, "Lisp")).status() == 201
      expect studio.coach.post(others_path, reply_json(note, "Slower")).status() == 201
    }

    expect tia.client.get("{own_path}?limit=1").body == before.body
    rest =
      json.decode<Page<ReplyView>>(tia.client.get("{own_path}?from={before.text_at("next")}").body)
    expect rest.items.map(item => item.text) == ["First"] and rest.next is none

    // Someone else's cursor doesn't lead into their list.
    borrowed = sam.client.get("{others_path}?limit=1").text_at("next")
    expect tia.client.get("{own_path}?from={borrowed}").body == tia.client.get(own_path).body

    expect tia.client.post(others_path, reply_json(note, "Full?")).status() == 404
    expect tia.client.post(own_path, reply_json(note, "Third")).status() == 201
  })
}

test "a reply that is sent as its student is removed doesn't outlast them" {
  with_server(() => {
    studio = open_studio("cora")
    (sam, body) = (studio.enroll("sam"), reply_json(post_note(studio), "It's hard"))
    statuses = simulate(only: [], () => tasks.map_index(2, i => {
      sent = if i == 0 {
        sam.client.post("{sam.path}/replies", body)
      } else {
        studio.coach.delete(sam.path)
      }

      sent.status()
    }))

    expect statuses is [201 | 404, 204]
    expect studio.get("/replies").int_at("items.size") == 0
  })
}

test "replies are deleted with their note or their student" {
  with_server(() => {
    studio = open_studio("cora")
    (sam, tia) = (studio.enroll("sam"), studio.enroll("tia"))
    (note, other) = (post_note(studio), post_note(studio))
    expect tia.client.post("{tia.path}/replies", reply_json(other, "Kept")).status() == 201
    expect sam.client.post("{sam.path}/replies", reply_json(note, "Gone")).status() == 201
    expect studio.coach.delete(each(sam.path, "{studio.path}/notes/{note}")).status() == 204
    expect sam.client.post("{sam.path}/replies", reply_json(note, "Late")).status() == 404
    left = studio.get("/replies")
    expect left.int_at("items.size") == 1 and left.text_at("items.0.text") == "Kept"
  })
}

test "whatever fails, an acknowledged reply is kept and a retry doesn't save it twice" {
  with_server(() => {
    studio = open_studio("cora")
    (sam, body) = (studio.enroll("sam"), reply_json(post_note(studio), "It's hard"))
    path = "{sam.path}/replies"
    senders = ["a", "b"].map(key => sam.client.with_header("idempotency-key", key))
    sent = simulate(() => tasks.map_index(2, i => senders[i].post(path, body)))

    saved = sam.client.get(path)
    for response in sent {
      if response.end is :status(201) { expect saved.contains(response.text_at("id")) }
    }

    expect senders.all(sender => sender.post(path, body).status() == 201)
    expect sam.client.get(path).int_at("items.size") == 2
  })
}

test "a student can have 50 replies to a note, and 1,000 in all" {
  with_server(() => {
    studio = open_studio("cora")
    (sam, tia) = (studio.enroll("sam"), studio.enroll("tia"))
    for _ in 0..20 {
      body = reply_json(post_note(studio), "Hm")
      for _ in 0..50 {
        expect sam.client.post("{sam.path}/replies", body).status() == 201
      }

      expect sam.client.post("{sam.path}/replies", body).text_at("error") == "too_many"
    }

    another = reply_json(post_note(studio), "Hm")
    expect sam.client.post("{sam.path}/replies", another).text_at("error") == "too_many"
    expect tia.client.post("{tia.path}/replies", another).status() == 201
  })
}
