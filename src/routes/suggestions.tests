import server/scenarios
import /src/scenes { Lieder, Studio, open_lieder, open_studio, spot, with_server }

with scenarios

// Each item is its word, its spot with the piece's title, and its gains.
fn suggested(studio: Studio, note: Str, query: Str = "") -> List<Text> {
  found = json.decode<Suggestions>(studio.get("/notes/{note}/suggestions{query}").body)
  found.items.map(it => {
    "{it.word} {it.title} {it.spot.line},{it.spot.word},{it.spot.sound} +{it.gains}"
  })
}

fn note_on_ich(lieder: Lieder, exceptions: [Spot] = []) -> Text {
  lieder.studio.add_note("Not ʃ", [spot(lieder.a, 1, 3)], exceptions).text_at("id")
}

test "the example that gains most comes first, for a draft as for a published note" {
  with_server(() => {
    Lieder { studio, a, b, .. } = open_lieder()
    posted = studio.add_note("Not ʃ", [spot(a, 1, 3)], draft: each(false, true))
    note = posted.text_at("id")
    expect suggested(studio, note)
      == ["Mädchen B 1,2,4 +4", "leicht A 2,2,3 +3", "nicht A 1,2,3 +2"]

    maedchen = json.encode(spot(b, 2, 4))
    expect studio.get("/notes/{note}/suggestions?limit=1").body
      == `{"reached":2,"items":[{"spot":`
        + maedchen
        + `,"word":"Mädchen","symbol":"ç","title":"B","text":"nicht Mädchen","gains":4}]}`
    expect studio.get("/notes/{note}").body == posted.body

    expect studio.revise(note, `{"add_examples":[` + maedchen + "]}").status() == 200
    expect studio.get("/notes/{note}/suggestions").body == `{"reached":6,"items":[]}`
  })
}

test "suggestions are refused just as a note's passages are" {
  with_server(() => {
    lieder = open_lieder()
    (studio, note) = (lieder.studio, note_on_ich(lieder))
    stranger = open_studio("dana").coach
    for (client, id, query, status) in [
      (lieder.sam.client, note[..], "?symbol=7", 403),
      (lieder.sam.client, "unknown", "", 403),
      (stranger, note[..], "?symbol=7", 404),
      (scenarios.anonymous(), note[..], "", 401),
      (studio.coach, "unknown", "?symbol=7", 404),
      (studio.coach, note[..], "?limit=0", 400),
      (studio.coach, note[..], "?limit=201", 400),
      (studio.coach, note[..], "?limit=", 400),
    ] {
      refused = client.get("{studio.path}/notes/{id}/suggestions{query}")
      expect refused.status() == status
      expect refused.body == client.get("{studio.path}/notes/{id}/passages{query}").body
    }
  })
}

test "an example that would bring in an exception isn't suggested" {
  with_server(() => {
    lieder = open_lieder()
    Lieder { studio, a, b, .. } = lieder
    (maedchen, leicht, nicht) = (spot(b, 2, 4), Spot { ..spot(a, 2, 3), line: 2 }, spot(b, 1, 3))
    expect suggested(studio, note_on_ich(lieder, [maedchen]))
      == ["leicht A 2,2,3 +3", "nicht A 1,2,3 +2"]
    expect suggested(studio, note_on_ich(lieder, [leicht])) == ["nicht A 1,2,3 +2"]
    expect suggested(studio, note_on_ich(lieder, [nicht])).is_empty()
  })
}

test "a symbol takes a note to another sound" {
  with_server(() => {
    lieder = open_lieder()
    (studio, note) = (lieder.studio, note_on_ich(lieder))
    expect suggested(studio, note, "?symbol=x") == ["ach B 2,1,3 +1"]
    expect suggested(studio, note, "?symbol=t") == ["nicht A 1,2,4 +4", "Mädchen B 1,2,3 +2"]
    expect studio.get("/notes/{note}/suggestions?symbol=%CE%B8").body == `{"reached":2,"items":[]}`
  })
}

test "a symbol is read as lyrics are, and has to be one sound" {
  with_server(() => {
    lieder = open_lieder()
    (studio, note) = (lieder.studio, note_on_ich(lieder))
    for (typed, symbol) in [("ε:", "ɛː"), ("a\u{35c}ɪ", "a͡ɪ"), ("c\u{327}", "ç"), (" x ", "x")] {
      found = studio.get("/notes/{note}/suggestions?symbol={typed.percent_encode()}")
      expect found.text_at("items.0.symbol") == symbol
    }

    for typed in ["ts", "ˈa", "7", "'a", "ˌa", "aˈ", "a.", "a.a", "a a", "a‿a", "ː", "t͡", " ", ""] {
      refused = studio.get("/notes/{note}/suggestions?symbol={typed.percent_encode()}")
      expect refused.status() == 400 and refused.text_at("error") == "bad_symbol"
    }
  })
}

test "ties go in the order of the passages, and only the note's language counts" {
  with_server(() => {
    studio = open_lieder().studio
    d = studio.add_piece("D", ["ich nicht Milch = ʔɪç nɪçt mɪlç"], "de-ch")
    note = studio.add_note("Not ʃ", [spot(d, 1, 3)]).text_at("id")
    expect studio.get("/notes/{note}/suggestions").int_at("reached") == 1
    expect suggested(studio, note) == ["nicht D 1,2,3 +1", "Milch D 1,3,4 +1"]
  })
}

test "there are 50 suggestions unless more are asked for, even for a note with no room" {
  with_server(() => {
    studio = open_studio("cora")
    neighbors = ["t", "d", "k", "s", "n", "l", "tʰ", "tʲ", "a"]
    words = neighbors.flat_map(before => neighbors.map(after => "la = {before}i{after}"))
    song = studio.add_piece("Vocalise", (words + List.filled(50, words[0])).map(line => line[..]))
    tit = List.filled_by(50, index => Spot { ..spot(song, 1, 2), line: 82 + index })
    note = studio.add_note("Bright", tit).text_at("id")
    all = suggested(studio, note, "?limit=200")
    expect all.size == 80 and suggested(studio, note) == all[..50]
  })
}
