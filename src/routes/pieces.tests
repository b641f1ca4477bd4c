import server/scenarios
import /src/scenes { open_studio, piece_json, with_server }

with scenarios

test "a piece is stored, shown with its spots, revised and deleted" {
  with_server(() => {
    studio = open_studio("cora")
    id = studio.add_piece("Zärtliche Liebe", ["Ich liebe dich = ʔɪç ˈliː.bə dɪç"])
    path = "{studio.path}/pieces/{id}"
    expect studio.coach.get(path).json_at("lines.0.sounds.4")
      == `{"word":2,"sound":2,"symbol":"iː"}`
    expect studio.revise_piece(id, piece_json("Ich", ["Ich = ʔɪç"])).status() == 200
    expect studio.get("/pieces").text_at("items.0.title") == "Ich"
    expect studio.coach.delete(path).status() == 204
    expect studio.coach.get(path).status() == 404
  })
}

test "each line is shown with its own number and sounds" {
  with_server(() => {
    studio = open_studio("cora")
    id = studio.add_piece("Lied", ["O = oː", "Ah, eh! = a ɛ"])
    sounds: List<SoundView> = [
      SoundView { word: 1, sound: 1, symbol: "a" },
      SoundView { word: 2, sound: 1, symbol: "ɛ" },
    ]
    expect json.decode<PieceView>(studio.get("/pieces/{id}").body).lines[1]
      == LineView { line: 2, text: "Ah, eh!", ipa: "a ɛ", sounds }
  })
}

test "the coach is told which line can't be read, and why" {
  with_server(() => {
    studio = open_studio("cora")
    for (line, message) in [
      ("du bist = duː", "line 2: the text has 2 words, but the IPA has 1"),
      ("liebe = ˈliːbə", "line 2: two syllables need a dot or a stress mark between them"),
      ("du = dU", "line 2: a symbol isn't an IPA letter or mark"),
      ("du = ːdu", "line 2: a diacritic or a tie bar lacks its letter"),
      ("du = du.", "line 2: a syllable has no sounds"),
    ] {
      reply = studio.post("/pieces", piece_json("Lied", ["ich = ʔɪç", line]))
      expect reply.status() == 400 and reply.text_at("message") == message
    }

    expect studio.post("/pieces", piece_json("Lied", ["du = dU"])).text_at("detail") == "U"
    expect studio.post("/pieces", piece_json("Lied", ["ich = ʔɪç"], "DE")).status() == 400
  })
}

test "a line with a forgotten dot is refused, whether its piece is posted or revised" {
  with_server(() => {
    studio = open_studio("cora")
    song = studio.add_piece("Lied", ["ich = ʔɪç"])
    for word in "ˈfraʊ̯ən ˈfra͡ʊən ˈzeːn̩ faɪ̯ə".words() {
      body = piece_json("Lied", ["ich = ʔɪç", "Wort = {word}"])
      for reply in [studio.post("/pieces", body), studio.revise_piece(song, body)] {
        expect reply.status() == 400 and reply.text_at("error") == "bad_lyrics"
        expect reply.text_at("message")
          == "line 2: two syllables need a dot or a stress mark between them"
      }
    }

    for word in "ˈfraʊ̯.ən ˈzeː.n̩ maɪn maːi deːɐ̯ ˈmi̯ɛi̯ faɪə faɪ̯ə̯ ˈɡeːən".words() {
      body = piece_json("Lied", ["Wort = {word}"])
      expect studio.post("/pieces", body).status() == 201
      expect studio.revise_piece(song, body).status() == 200
    }
  })
}

test "a consonant that's tied to a vowel is refused, whether its piece is posted or revised" {
  with_server(() => {
    studio = open_studio("cora")
    song = studio.add_piece("Lied", ["ich = ʔɪç"])
    for word in "sw͡aʁ ˈpj͡eː.de".words() {
      body = piece_json("Lied", ["ich = ʔɪç", "mot = {word}"])
      for reply in [studio.post("/pieces", body), studio.revise_piece(song, body)] {
        expect reply.status() == 400 and reply.text_at("error") == "bad_lyrics"
        expect reply.text_at("message")
          == "line 2: a consonant can't be tied to a vowel after it, so leave the tie out"
      }
    }

    for word in "swaʁ su̯͡aʁ œ͡j t͡sa".words() {
      body = piece_json("Lied", ["mot = {word}"])
      expect studio.post("/pieces", body).status() == 201
      expect studio.revise_piece(song, body).status() == 200
    }
  })
}

test "a line with both a wrong tie and a forgotten dot is refused for its tie" {
  with_server(() => {
    studio = open_studio("cora")
    for (word, problem) in [
      ("sw͡aʁeta", "a consonant can't be tied to a vowel after it, so leave the tie out"),
      ("swaʁeta", "two syllables need a dot or a stress mark between them"),
    ] {
      reply = studio.post("/pieces", piece_json("Air", ["mot = {word}"], "fr"))
      expect reply.status() == 400 and reply.text_at("error") == "bad_lyrics"
      expect reply.text_at("message") == "line 1: {problem}"
    }
  })
}

test "a tied sound's mark is shown built into the last letter that can take it" {
  with_server(() => {
    studio = open_studio("cora")
    id = studio.add_piece("Song", ["a = ə͡ɪ˞", "b = a˞͡ɪ", "c = l̴͡l"], "en")
    lines = json.decode<PieceView>(studio.get("/pieces/{id}").body).lines
    expect lines.map(line => line.sounds.map(sound => sound.symbol)) == [["ɚ͡ɪ"], ["a͡ɪ˞"], ["l͡ɫ"]]
  })
}

test "a request can have 128 KiB" {
  with_server(() => {
    studio = open_studio("cora")
    body = piece_json("Lied", ["ich = ʔɪç"])
    padded = body + " ".repeat(131_072 - body.size)
    expect studio.post("/pieces", padded).status() == 201
    expect studio.post("/pieces", padded + " ").status() == 413
  })
}

test "a piece can have 5,000 sounds" {
  with_server(() => {
    studio = open_studio("cora")
    line = "lala = {"ˈla".repeat(50)}"
    lines = List.filled(50, line[..])
    expect studio.post("/pieces", piece_json("La", lines)).status() == 201
    expect studio.post("/pieces", piece_json("La", lines + ["a = a"])).status() == 400
  })
}

test "a piece can have a title of 200 characters, and 500 lines of 300" {
  with_server(() => {
    studio = open_studio("cora")
    (extra, status) = each((0, 201), (1, 400))
    for body in [
      piece_json("ä".repeat(200 + extra), ["a = a"]),
      piece_json("La", List.filled(500 + extra, "a = a"[..])),
      piece_json("La", ["{"ä".repeat(300 + extra)} = a"]),
      piece_json("La", ["a = {"ɛ".repeat(300 + extra)}"]),
    ] {
      expect studio.post("/pieces", body).status() == status
    }
  })
}
