import tasks
import server/scenarios
import /src/scenes {
  Lesson, marking, open_lesson, open_studio, piece_json, reply_json, spot, with_server,
}

with scenarios

const endings = "Tod Lob zog los = toːt loːp t͡soːk loːs"

test "a note is posted with the description that its examples share" {
  with_server(() => {
    studio = open_studio("cora")
    song = studio.add_piece("Lied", [endings])
    posted = studio.add_note("Unvoiced", [spot(song, 1, 3), spot(song, 2, 3)], [spot(song, 4, 3)])
    expect posted.text_at("description.sound.manner") == "plosive"
    expect posted.text_at("description.preceded_by.symbol") == "oː"
    expect posted.text_at("exceptions.0.word") == "los"
    expect studio.get("/notes").json_at("items.0") == posted.body

    path = "{studio.path}/notes/{posted.text_at("id")}"
    expect studio.coach.get(path).body == posted.body
    expect studio.coach.delete(path).status() == 204
    expect studio.coach.get(path).status() == 404
  })
}

test "the coach is told which marks clash, and nothing is saved" {
  with_server(() => {
    studio = open_studio("cora")
    song = studio.add_piece("Lied", [endings])
    examples = [spot(song, 1, 3), spot(song, 2, 3)]
    refused = studio.add_note("Unvoiced", examples, [spot(song, 4, 3), spot(song, 3, 3)])
    expect refused.status() == 409 and refused.text_at("error") == "clash"
    expect refused.int_at("detail.size") == 1
    expect refused.text_at("detail.0.exception.word") == "zog"
    expect refused.text_at("detail.0.examples.0.word") == "Tod"
    expect refused.json_at("detail.0.examples.1.spot") == json.encode(examples[1])
    expect studio.get("/notes").int_at("items.size") == 0
  })
}

test "every clash is reported, each with all the examples that cause it" {
  with_server(() => {
    studio = open_studio("cora")

    // Each example gives up one thing that would keep d out: its stress, its t or its long vowel.
    song = studio.add_piece("Lied", ["a b c d e f = ˈtoːt toːp tot ˈtop toːs loːp"])
    spots = List.filled_by(6, index => spot(song, index + 1, 3))
    refused = studio.add_note("Unvoiced", spots[..3], spots[3..])
    named = json.decode<List<ClashView>>(refused.json_at("detail")).map(clash => {
      "{clash.exception.word}: {clash.examples.map(example => example.word).join(" ")}"
    })

    expect named == ["d: a b c", "f: b"]
  })
}

test "a mark has to be a real spot in the note's language" {
  with_server(() => {
    studio = open_studio("cora")
    (song, dutch) = (studio.add_piece("Lied", [endings]), studio.add_piece("Lied", [endings], "nl"))
    for (bad, code) in [
      (spot(dutch, 1, 3), "other_language"),
      (spot(song, 1, 4), "no_such_spot"),
      (spot("unknown", 1, 3), "no_such_spot"),
    ] {
      expect studio.add_note("Hm", [spot(song, 1, 3), bad]).text_at("error") == code
      expect studio.add_note("Hm", [spot(song, 1, 3)], [bad]).text_at("error") == code
    }
  })
}

test "a note can have 50 marks" {
  with_server(() => {
    studio = open_studio("cora")
    song = studio.add_piece("La", ["lala = {"ˈla".repeat(26)}"])
    spots = List.filled_by(51, index => spot(song, 1, index + 1))
    expect studio.add_note("La", spots[..50]).status() == 201
    expect studio.add_note("La", spots).text_at("error") == "too_many"
  })
}

test "exceptions count as marks, and all of them are kept" {
  with_server(() => {
    studio = open_studio("cora")
    song = studio.add_piece("La", ["lala = {"ˈla".repeat(26)}"])
    spots = List.filled_by(51, index => spot(song, 1, index + 1))
    posted = json.decode<NoteView>(studio.add_note("La", spots[..1], spots[1..50]).body)
    expect posted.exceptions.map(place => place.spot) == spots[1..50]
    expect studio.add_note("La", spots[..1], spots[1..]).text_at("error") == "too_many"
  })
}

test "lyrics can be revised, but not from under a mark" {
  with_server(() => {
    studio = open_studio("cora")
    song = studio.add_piece("Lied", [endings])
    expect studio.add_note("Unvoiced", [spot(song, 1, 3)], [spot(song, 2, 3)]).status() == 201
    path = "{studio.path}/pieces/{song}"
    expect studio.revise_piece(song, piece_json("Lied", ["Tod, Lob! = toːt loːp"])).status() == 200
    expect studio.revise_piece(song, piece_json("Lied", ["Tod Lob = toːt loːt"])).status() == 409
    expect studio.revise_piece(song, piece_json("Lied", [endings], "nl")).status() == 409
    expect studio.coach.delete(path).status() == 409
  })
}

test "an example widens a note, and has to be unmarked to become an exception" {
  with_server(() => {
    studio = open_studio("cora")
    song = studio.add_piece("Lied", [endings])
    (tod, lob) = (spot(song, 1, 3), spot(song, 2, 3))
    note = studio.add_note("Unvoiced", [tod]).text_at("id")
    widened = studio.revise(note, marking(["add_examples"], lob))
    expect not widened.json_at("description.sound").contains("symbol")

    expect studio.revise(note, marking(["add_exceptions"], lob)).text_at("error") == "clash"
    expect studio.revise(note, marking(["add_examples"], lob)).body == widened.body

    expect studio.revise(note, `{"text":"Crisp"}`).int_at("examples.size") == 2
    narrowed = studio.revise(note, marking(["unmark", "add_exceptions"], lob))
    expect narrowed.text_at("description.sound.symbol") == "t"
    expect narrowed.text_at("text") == "Crisp" and narrowed.text_at("exceptions.0.word") == "Lob"
  })
}

test "an example that is unmarked and added again goes last, and the description stays" {
  with_server(() => {
    Lesson { studio, song, .. } = open_lesson("ich Pech = ʔɪç pɛç", "de")
    (ich, pech) = (spot(song, 1, 3), spot(song, 2, 3))
    posted = studio.add_note("Not ʃ", [ich, pech])
    revised = studio.revise(posted.text_at("id"), marking(["unmark", "add_examples"], ich))
    expect revised.status() == 200
    expect json.decode<NoteView>(revised.body).examples.map(place => place.spot) == [pech, ich]
    expect revised.json_at("description") == posted.json_at("description")
  })
}

test "a revision that names a missing spot doesn't even reword the note" {
  with_server(() => {
    Lesson { studio, song, .. } = open_lesson("ich Pech = ʔɪç pɛç", "de")
    posted = studio.add_note("Not ʃ", [spot(song, 1, 3), spot(song, 2, 3)])
    (note, missing) = (posted.text_at("id"), spot(song, 2, 4))
    body = json.encode(Revision { text: "Forward", add_exceptions: [missing] })
    refused = studio.revise(note, body)
    expect refused.status() == 422 and refused.text_at("error") == "no_such_spot"
    expect refused.json_at("detail") == json.encode(missing)
    expect studio.get("/notes/{note}").body == posted.body
  })
}

fn appearances(studio: scenes.Studio, note: Str) -> List<Spot> {
  studio.passages(note).flat_map(found => found.places.map(place => place.spot))
}

fn moving(from: Spot, to: Spot) -> Text {
  json.encode(Revision { text: none, unmark: [from], add_examples: [to] })
}

test "a note moves off its first spot with its replies, so that a line can go above it" {
  with_server(() => {
    studio = open_studio("cora")
    sam = studio.enroll("sam")
    first = studio.add_piece("A", ["ich = ʔɪç"])
    second = studio.add_piece("B", ["dich ach = dɪç ʔax"])
    (ich, dich, ach) = (spot(first, 1, 3), spot(second, 1, 3), spot(second, 2, 3))
    note = studio.add_note("Not ʃ", [ich], [ach]).text_at("id")
    reply = sam.client.post("{sam.path}/replies", reply_json(note, "It's hard")).text_at("id")

    revised = studio.revise(note, moving(ich, dich))
    expect revised.status() == 200
    moved = json.decode<NoteView>(revised.body)
    expect moved.id == note and moved.examples.map(place => place.spot) == [dich]
    expect moved.exceptions.map(place => place.spot) == [ach]

    corrected = piece_json("A", ["ach = ʔax", "ich = ʔɪç"])
    expect studio.revise_piece(first, corrected).status() == 200
    expect appearances(studio, note) == [Spot { ..ich, line: 2 }, dich]
    expect sam.client.get("{sam.path}/replies").text_at("items.0.id") == reply
  })
}

test "a note keeps an example and its language" {
  with_server(() => {
    studio = open_studio("cora")
    ich = spot(studio.add_piece("Lied", ["ich = ʔɪç"]), 1, 3)
    io = spot(studio.add_piece("Aria", ["io = ˈi.o"], "it"), 1, 1)
    posted = studio.add_note("Not ʃ", [ich])
    note = posted.text_at("id")

    emptied = studio.revise(note, marking(["unmark"], ich))
    expect emptied.status() == 409 and emptied.text_at("error") == "no_examples"
    translated = studio.revise(note, moving(ich, io))
    expect translated.status() == 422 and translated.text_at("error") == "other_language"
    expect translated.text_at("detail.word") == "io"
    expect studio.get("/notes/{note}").body == posted.body
  })
}

test "a note narrows to the examples that remain after its first" {
  with_server(() => {
    studio = open_studio("cora")
    song = studio.add_piece("Lied", ["ich nicht bricht = ʔɪç nɪçt brɪçt"])
    (ich, nicht, bricht) = (spot(song, 1, 3), spot(song, 2, 3), spot(song, 3, 4))
    note = studio.add_note("Not ʃ", [ich, nicht]).text_at("id")
    expect appearances(studio, note) == [ich, nicht, bricht]
    expect studio.revise(note, marking(["unmark"], ich)).status() == 200
    expect appearances(studio, note) == [nicht, bricht]
  })
}

test "a piece that has only an exception is protected until that is unmarked" {
  with_server(() => {
    studio = open_studio("cora")
    lines = List.filled(500, "ich = ʔɪç"[..])
    source = studio.add_piece("Source", lines[..1])
    other = studio.add_piece("Other", lines[1..] + ["Pech = pɛç"])
    pech = Spot { ..spot(other, 1, 3), line: 500 }
    note = studio.add_note("Not ʃ", [spot(source, 1, 3)], [pech]).text_at("id")
    path = "{studio.path}/pieces/{other}"
    retitled = piece_json("New", lines[1..] + ["Pech = pɛç"])
    expect studio.revise_piece(other, retitled).status() == 200
    expect studio.revise_piece(other, piece_json("New", lines)).status() == 409
    expect studio.coach.delete(path).status() == 409

    unmarked = studio.revise(note, marking(["unmark"], pech))
    expect unmarked.int_at("exceptions.size") == 0
    expect studio.coach.delete(path).status() == 204
  })
}

test "when two marks that clash are sent at once, only one is kept" {
  with_server(() => {
    studio = open_studio("cora")
    song = studio.add_piece("Lied", [endings])
    note = studio.add_note("Unvoiced", [spot(song, 1, 3)]).text_at("id")
    bodies = [
      marking(["add_examples"], spot(song, 2, 3)),
      marking(["add_exceptions"], spot(song, 3, 3)),
    ]
    statuses = simulate(only: [], () => {
      tasks.map_index(2, i => studio.revise(note, bodies[i]).status())
    })

    expect statuses.sorted() == [200, 409]
  })
}
