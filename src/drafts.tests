// Drafts, from the side of the coach who writes them and of the student who mustn't see them.
import json
import tasks
import server/scenarios { kill, start }
import server/two_worlds
import ./diction/lyrics { Spot }
import ./scenes {
  Lieder, Noted, NoteText, Passage, open_lieder, open_studio, reply_json, spot, with_server,
}

with scenarios

// One passage for each of these spots, with just this note on its ç.
fn only_at(spots: [Spot], id: Str, text: Str) -> List<Passage> {
  spots.map(it => Passage {
    places: [Noted { spot: it, symbol: "ç", notes: [id] }],
    notes: [NoteText { id, text }],
  })
}

test "a draft stays out of a student's passages until it's published" {
  with_server(() => {
    Lieder { studio, sam, a, .. } = open_lieder()
    (ich, dich) = (spot(a, 1, 3), Spot { ..spot(a, 1, 3), line: 2 })
    posted = studio.add_note("Hm", [ich], draft: true)
    note = posted.text_at("id")
    expect posted.json_at("draft") == "true"
    expect studio.get("/notes").json_at("items.0") == posted.body
    expect studio.passages(note) == only_at([ich, dich], note, "Hm")

    expect studio.revise(note, `{"text":"Not ʃ"}`).status() == 200
    kill()
    start([])
    expect studio.get("/notes/{note}").json_at("draft") == "true"
    for reader in [sam.client, studio.coach] {
      expect reader.get("{sam.path}/passages").body == `{"items":[],"next":null}`
    }

    expect studio.revise(note, `{"draft":false}`).json_at("draft") == "false"
    expect sam.passages() == only_at([ich, dich], note, "Not ʃ")
  })
}

test "a draft is hidden beside a published note, and follows the rules for marks" {
  with_server(() => {
    Lieder { studio, sam, a, b } = open_lieder()
    draft = studio.add_note("N", [spot(a, 1, 3)], draft: true).text_at("id")
    published = studio.add_note("M", [spot(a, 2, 3)]).text_at("id")
    expect sam.passages() == only_at([spot(a, 2, 3), spot(b, 1, 3)], published, "M")

    dich: List<Spot> = [Spot { ..spot(a, 1, 3), line: 2 }]
    clashing = json.object().put("draft", false).put("add_exceptions", dich).finish()
    refused = studio.revise(draft, clashing)
    expect refused.status() == 409 and refused.text_at("error") == "clash"
    expect studio.get("/notes/{draft}").json_at("draft") == "true"

    expect studio.coach.delete("{studio.path}/pieces/{a}").status() == 409
    expect studio.coach.delete("{studio.path}/notes/{published}").status() == 204
    expect studio.coach.delete("{studio.path}/pieces/{a}").status() == 409
  })
}

test "a note that goes back to being a draft keeps its replies, and takes no more" {
  with_server(() => {
    Lieder { studio, sam, a, .. } = open_lieder()
    posted = studio.add_note("Not ʃ", [spot(a, 1, 3)])
    expect posted.json_at("draft") == "false"
    (note, path) = (posted.text_at("id"), "{sam.path}/replies")
    body = reply_json(note, "It's hard")
    first = sam.client.post(path, body).text_at("id")

    expect studio.revise(note, `{"draft":true}`).status() == 200
    expect sam.passages().is_empty()
    for reader in [sam.client, studio.coach] {
      expect reader.get(path).text_at("items.0.id") == first
    }

    (hidden, unknown) = (sam.client.post(path, body), sam.client.post(path, reply_json("x", "Hm")))
    expect hidden.status() == 404 and unknown.status() == 404 and hidden.body == unknown.body
    refused = studio.coach.post(path, body)
    expect refused.status() == 409 and refused.text_at("error") == "draft"

    expect studio.revise(note, `{"draft":false}`).status() == 200
    for author in [sam.client, studio.coach] { expect author.post(path, body).status() == 201 }
    expect sam.client.get(path).int_at("items.size") == 3
  })
}

test "a reply only shows the coach its note's text while that's a draft" {
  with_server(() => {
    Lieder { studio, sam, a, .. } = open_lieder()
    note = studio.add_note("Not ʃ", [spot(a, 1, 3)]).text_at("id")
    (path, body) = ("{sam.path}/replies", reply_json(note, "It's hard"))
    sender = sam.client.with_header("idempotency-key", "a")
    posted = sender.post(path, body)

    expect studio.revise(note, `{"draft":true,"text":"Unfinished"}`).status() == 200
    expect sam.client.get(path).json_at("items.0") == posted.body.replace(`"Not ʃ"`, "null")
    expect sender.post(path, body).body == posted.body
    for list in [studio.get("/replies"), studio.coach.get(path)] {
      expect list.text_at("items.0.note_text") == "Unfinished"
    }

    expect studio.revise(note, `{"draft":false}`).status() == 200
    expect sam.client.get(path).text_at("items.0.note_text") == "Unfinished"
  })
}

test "a list that is read as its note becomes a draft never has the draft's wording" {
  with_server(() => {
    Lieder { studio, sam, a, .. } = open_lieder()
    note = studio.add_note("Not ʃ", [spot(a, 1, 3)]).text_at("id")
    (path, body) = ("{sam.path}/replies", reply_json(note, "It's hard"))
    expect sam.client.post(path, body).status() == 201
    sent = simulate(only: [], () => tasks.map_index(3, i => match i {
      0 => sam.client.get(path)
      1 => sam.client.post(path, body)
      else => studio.revise(note, `{"draft":true,"text":"Unfinished"}`)
    }))

    expect sent[0].json_at("items.0.note_text") is `"Not ʃ"` | "null"
    expect not sent[0].contains("Unfinished") and not sent[1].contains("Unfinished")
    expect sent[2].status() == 200
  })
}

test "a draft's full thread doesn't give it away, and its replies can be deleted" {
  with_server(() => {
    Lieder { studio, sam, a, .. } = open_lieder()
    note = studio.add_note("Not ʃ", [spot(a, 1, 3)]).text_at("id")
    (path, body) = ("{sam.path}/replies", reply_json(note, "Hm"))
    ids = List.filled_by(50, _ => sam.client.post(path, body).text_at("id"))
    expect studio.revise(note, `{"draft":true}`).status() == 200
    expect sam.client.post(path, body).status() == 404
    expect studio.coach.post(path, body).text_at("error") == "draft"

    expect sam.client.delete("{studio.path}/replies/{ids[0]}").status() == 204
    expect studio.coach.delete("{studio.path}/replies/{ids[1]}").status() == 204
    expect studio.get("/replies").int_at("items.size") == 48
  })
}

test "a reply that is sent as its note becomes a draft is either kept or refused" {
  with_server(() => {
    Lieder { studio, sam, a, .. } = open_lieder()
    note = studio.add_note("Not ʃ", [spot(a, 1, 3)]).text_at("id")
    statuses = simulate(only: [], () => tasks.map_index(3, i => {
      sent = match i {
        0 => sam.client.post("{sam.path}/replies", reply_json(note, "It's hard"))
        1 => studio.revise(note, `{"draft":true}`)
        else => studio.revise(note, `{"text":"Forward"}`)
      }

      sent.status()
    }))

    expect statuses is [201 | 404, 200, 200]
    expect studio.get("/replies").int_at("items.size") == Int(statuses[0] == 201)
    shown = studio.get("/notes/{note}")
    expect shown.json_at("draft") == "true" and shown.text_at("text") == "Forward"
  })
}

test "a student can't tell that there's a draft" {
  set_time_limit(15m)
  two_worlds.run(with_server, worlds => {
    studio = open_studio("cora")
    (sam, song) = (studio.enroll("sam"), studio.add_piece("Lied", ["ich = ʔɪç"]))
    sam.learn(song)
    _ = worlds.secretly(
      owner: studio.coach,
      outsiders: [sam.client],
      () => studio.add_note("lisp", [spot(song, 1, 3)], draft: true),
    )

    // The test makes up every other request, but not these two.
    _ = sam.client.put("{studio.path}/pieces/{song}", scenes.piece_json("Lied", ["ich = ʔɪç"]))
    _ = sam.schedule("2027-04-01T19:30:00Z", [song])
  })
}
