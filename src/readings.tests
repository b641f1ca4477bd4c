// Sounds that are easy to misread, and where a note on one of them appears.
import json
import server/scenarios
import ./scenes { Lesson, marking, open_lesson, piece_json, spot, with_server }

with scenarios

test "a note on r-colored diphthongs doesn't reach a plain one" {
  with_server(() => {
    sung = each("bɪ͡ə˞ bɔ͡ə˞ bɔ͡ɪ", "bɪ͡ɚ bɔ͡ɚ bɔ͡ɪ")
    Lesson { studio, sam, song } = open_lesson("beer bore boy = {sung}", "en")
    posted = studio.add_note("Less r", [spot(song, 1, 2), spot(song, 2, 2)])
    note = posted.text_at("id")
    expect posted.json_at("description.sound.is_rhotic") == "true"
    expect sam.sightings(note) == ["1 ɪ͡ɚ", "2 ɔ͡ɚ"]
    revised = studio.revise(note, marking(["add_exceptions"], spot(song, 3, 2)))
    expect revised.status() == 200 and revised.json_at("clashes") == "[]"
  })
}

test "an r-colored diphthong is one sound, whichever letter has the mark" {
  with_server(() => {
    Lesson { studio, sam, song } = open_lesson("bee beer beer beer = bi bɪ͡ə˞ bɪ˞͡ə bɪ͡ɚ", "en")
    on_beer = studio.add_note("Less r", [spot(song, 2, 2)]).text_at("id")
    expect sam.sightings(on_beer) == ["2 ɪ͡ɚ", "3 ɪ͡ɚ", "4 ɪ͡ɚ"]

    on_bee = studio.add_note("Brighter", [spot(song, 1, 2)]).text_at("id")
    for symbol in "ɪ͡ə˞ ɪ˞͡ə ɪ͡ɚ".words() {
      found = studio.get("/notes/{on_bee}/suggestions?symbol={symbol.percent_encode()}")
      expect found.int_at("items.size") == 1 and found.int_at("items.0.gains") == 3
      expect found.json_at("items.0.spot") == json.encode(spot(song, 2, 2))
    }
  })
}

test "a rising tone isn't a falling one" {
  with_server(() => {
    Lesson { studio, sam, song } = open_lesson("史 詩 = siː˧˥ siː˥˧", "yue")
    posted = studio.add_note("Rise", [spot(song, 1, 2)])
    note = posted.text_at("id")
    expect posted.text_at("description.sound.symbol") == "iː˧˥"
    expect sam.sightings(note) == ["1 iː˧˥"]
    expect studio.revise(note, marking(["add_exceptions"], spot(song, 2, 2))).status() == 200

    for (first, status) in [("siː˥˧", 409), ("si˧˥ː", 200)] {
      revised = piece_json("Song", ["史 詩 = {first} siː˥˧"], "yue")
      expect studio.revise_piece(song, revised).status() == status
    }

    dipping = studio.add_piece("Horse", ["馬 = ma˨˩˦"], "cmn")
    expect studio.get("/pieces/{dipping}").text_at("lines.0.sounds.1.symbol") == "a˨˩˦"
  })
}

test "a note on labiodental sounds doesn't reach an s" {
  with_server(() => {
    Lesson { studio, sam, song } = open_lesson("Pfad Fahrt Saat = p̪͡faːt faːt saːt", "de")
    posted = studio.add_note("Lip on teeth", [spot(song, 1, 1), spot(song, 2, 1)])
    note = posted.text_at("id")
    expect posted.text_at("description.sound.articulation") == "labiodental"
    expect sam.sightings(note) == ["1 p͡f̪", "2 f"]
    expect studio.revise(note, marking(["add_exceptions"], spot(song, 3, 1))).status() == 200
  })
}

test "m̪ is labiodental, but isn't the same symbol as ɱ" {
  with_server(() => {
    line = "ninfa ninfa va ta pfa = ˈnim̪.fa ˈniɱ.fa v̪a t̪a p͡fa"
    Lesson { studio, sam, song } = open_lesson(line, "it")
    posted = studio.add_note("Lip on teeth", [spot(song, 1, 3)])
    expect posted.text_at("description.sound.articulation") == "labiodental"
    expect sam.sightings(posted.text_at("id")) == ["1 m̪"]
    for (word, articulation) in [(3, "labiodental"), (4, "dental"), (5, "bilabial")] {
      other = studio.add_note("Hm", [spot(song, word, 1)])
      expect other.text_at("description.sound.articulation") == articulation
    }
  })
}
