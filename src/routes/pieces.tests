import server/scenarios
import /src/scenes { open_studio, piece_json, with_server }

with scenarios

test "a piece is stored, shown with its spots, revised and deleted" {
  with_server(() => {
    studio = open_studio("cora")
    id = studio.add_piece("Zärtliche Liebe", ["Ich liebe dich = ʔɪç ˈliː.bə dɪç"])
    path = "{studio.path}/pieces/{id}"
    expect studio.coach.get(path).json_at("lines.0.sounds.4")
      == `{"word":2,"sound":2,"symbol":"iː"}`
    expect studio.coach.put(path, piece_json("Ich", ["Ich = ʔɪç"])).status() == 200
    expect studio.get("/pieces").text_at("items.0.title") == "Ich"
    expect studio.coach.delete(path).status() == 204
    expect studio.coach.get(path).status() == 404
  })
}

test "the coach is told which line can't be read, and why" {
  with_server(() => {
    studio = open_studio("cora")
    for (line, message) in [
      ("du bist = duː", "line 2: the text has 2 words, but the IPA has 1"),
      ("liebe = ˈliːbə", "line 2: two syllables need a dot or a stress mark between them"),
      ("du = dU", "line 2: a symbol isn't an IPA letter or mark"),
    ] {
      reply = studio.post("/pieces", piece_json("Lied", ["ich = ʔɪç", line]))
      expect reply.status() == 400 and reply.text_at("message") == message
    }

    expect studio.post("/pieces", piece_json("Lied", ["du = dU"])).text_at("detail") == "U"
    expect studio.post("/pieces", piece_json("Lied", ["ich = ʔɪç"], "DE")).status() == 400
  })
}

test "a piece can have 5,000 sounds" {
  with_server(() => {
    studio = open_studio("cora")
    line = "lala = {"ˈla".repeat(50)}"
    lines = List.filled(50, line[..])
    expect studio.post("/pieces", piece_json("La", lines)).status() == 201
    expect studio.post("/pieces", piece_json("La", lines + ["a = a"])).status() == 400
  })
}
