// Starts the whole server on data as an earlier release left it. Each test names that release by
// its version of the phonetics, as `State.phonetics_version` has it.
import json
import server/private_rows { Private }
import server/rules
import server/saved_state
import server/scenarios { kill, run_command, send_sigterm, start }
import ./diction/lyrics { Lyrics, stored_line }
import ./main
import ./scenes {
  Lesson, Noted, Student, marking, open_lesson, open_studio, piece_json, reply_json, spot,
}
import ./state {
  InStudio, Mark, Piece, Reply, State, database, misread_first_eu, put_old_note,
  set_phonetics_version,
}

with scenarios

// Runs a scene in which `restart_on_old_data` has an earlier release make this change. It's made as
// the coach, or with `by_student` as her first student, and is given her first piece's key.
fn with_earlier_release(
  version: Int,
  change: pure fn(edit State, InStudio),
  by_student: Bool = false,
  scene: fn(),
) {
  scenarios.run(main.main, other_programs: _ => run_release(version, change, by_student), scene)
}

fn run_release(version: Int, change: pure fn(edit State, InStudio), by_student: Bool) -> u8 {
  opened = database.open() catch e { panic("{e}") }
  operator = opened.operator()
  with saved_state.Store = take opened {
    database.change(rules.no_caller(), (state, tx) => {
      key = state.pieces.all().keys()[0]
      tx.act_for(operator, if by_student { state.students.all().keys()[0].1 } else { key.0 })
      change(edit state, key)
      set_phonetics_version(edit state, version)
    }) catch e {
      panic("{e}")
    }
  }

  0
}

fn restart_on_old_data() {
  send_sigterm()
  expect run_command("", program: "earlier").exit_code == 0
  start([])
}

fn add_note_on_eu(edit state: State, key: InStudio) {
  put_old_note(edit state, key, [(1, 2)], [], misread_first_eu)
}

test "a note from before two spellings were read as one reaches both once the server starts" {
  with_earlier_release(version: 1, add_note_on_eu, () => {
    studio = open_studio("cora")
    sam = studio.enroll("sam")
    songs = ["eu = ɔy\u{311}", "äu = ɔy\u{32f}"].map(line => studio.add_piece("Lied", [line]))
    for song in songs { sam.learn(song) }

    restart_on_old_data()
    expect sam.places()
      == songs.map(song => Noted { spot: spot(song, 1, 2), symbol: "y\u{32f}", notes: ["old"] })
  })
}

// Only their spelling kept the exception apart from the example, so the two now clash.
fn add_clashing_note(edit state: State, key: InStudio) {
  put_old_note(edit state, key, [(1, 2)], [(2, 2)], misread_first_eu)
}

test "a note whose marks now clash has no suggestions until it's revised" {
  with_earlier_release(version: 1, add_clashing_note, () => {
    studio = open_studio("cora")
    song = studio.add_piece("Lied", ["eu äu = ɔy\u{311} ɔy\u{32f}"])

    restart_on_old_data()
    expect studio.get("/notes/old/suggestions?symbol=%C9%94").body == `{"reached":0,"items":[]}`
    exception: List<lyrics.Spot> = [spot(song, 2, 2)]
    expect studio.revise("old", json.object().put("unmark", exception).finish()).status() == 200
    expect studio.get("/notes/old/suggestions?symbol=%C9%94").int_at("items.0.gains") == 2
  })
}

// Version 2 missed the r-coloring. It left a note from version 1 alone if that made its exception
// clash, and such a note has its old symbols.
fn add_note_on_beer(edit state: State, key: InStudio, is_from_version_1: Bool) {
  exceptions: List<Mark> = if is_from_version_1 { [(3, 2)] } else { [] }
  put_old_note(edit state, key, [(1, 2), (2, 2)], exceptions, place => {
    edit sound = place.description.sound
    if is_from_version_1 {
      sound.symbol = sound.symbol.map(symbol => symbol.replace("ɚ", "ə˞"))
      sound.letter = sound.letter.map(letter => letter.replace("ɚ", "ə"))
    } else {
      sound.is_rhotic = false
    }
  })
}

test "a stored note on r-colored diphthongs reaches just those once the server starts" {
  is_from_version_1 = each(false, true)
  with_earlier_release(
    version: 2,
    (state, key) => add_note_on_beer(edit state, key, is_from_version_1),
    () => {
      lesson = open_lesson("beer bore boy = bɪ͡ə˞ bɔ͡ə˞ bɔ͡ɪ", "en")
      restart_on_old_data()
      expect lesson.sam.sightings("old") == ["1 ɪ͡ɚ", "2 ɔ͡ɚ"]
      expect lesson.studio.get("/notes/old").json_at("clashes") == "[]"
    },
  )
}

// Version 2 sorted a sound's tone letters.
fn add_note_on_rising_tone(edit state: State, key: InStudio) {
  put_old_note(edit state, key, [(1, 2)], [], place => place.description.sound.symbol = "iː˥˧")
}

test "a stored note on a rising tone reaches just that once the server starts" {
  with_earlier_release(version: 2, add_note_on_rising_tone, () => {
    lesson = open_lesson("史 詩 = siː˧˥ siː˥˧", "yue")
    restart_on_old_data()
    expect lesson.sam.sightings("old") == ["1 iː˧˥"]
    expect lesson.studio.get("/notes/old").json_at("clashes") == "[]"
  })
}

// Version 2 took p̪ for a dental sound.
fn add_note_on_pfad(edit state: State, key: InStudio) {
  put_old_note(edit state, key, [(1, 1), (2, 1)], [], place => {
    if place.word == "Pfad" { place.description.sound.articulation = :dental }
  })
}

test "a stored note on labiodental sounds reaches just those once the server starts" {
  with_earlier_release(version: 2, add_note_on_pfad, () => {
    lesson = open_lesson("Pfad Fahrt Saat = p̪͡faːt faːt saːt", "de")
    restart_on_old_data()
    expect lesson.sam.sightings("old") == ["1 p͡f̪", "2 f"]
    expect lesson.studio.get("/notes/old").json_at("clashes") == "[]"
  })
}

// Version 2 read the first vowel as ɪ͡ɚ with no r-coloring, and the second as ɪ͡ə˞.
fn add_note_between_beers(edit state: State, key: InStudio) {
  put_old_note(edit state, key, [(1, 2)], [(2, 2)], place => {
    edit sound = place.description.sound
    if place.spot.word == 1 {
      sound.is_rhotic = false
    } else {
      (sound.symbol, sound.letter) = ("ɪ͡ə˞", "ɪ͡ə")
    }
  })
}

// Starts the server again on data that has the note "old" with a reply, and returns the reply's id.
// The note is stored twice, since the reply needs it and each start updates it.
fn restart_with_reply(sam: Student) -> Text {
  restart_on_old_data()
  reply = sam.client.post("{sam.path}/replies", reply_json("old", "I lose it.")).text_at("id")
  restart_on_old_data()
  reply
}

test "the coach is told of marks that an update made clash, and can work with their note" {
  with_earlier_release(version: 2, add_note_between_beers, () => {
    line = "beer beer = bɪ͡ə˞ bɪ˞͡ə"
    Lesson { studio, sam, song } = open_lesson(line, "en")
    (example, exception) = (spot(song, 1, 2), spot(song, 2, 2))
    reply = restart_with_reply(sam)

    shown = studio.get("/notes/old")
    expect shown.int_at("clashes.size") == 1 and shown.int_at("clashes.0.examples.size") == 1
    expect shown.json_at("clashes.0.exception.spot") == json.encode(exception)
    expect shown.json_at("clashes.0.examples.0.spot") == json.encode(example)
    expect studio.get("/notes").json_at("items.0") == shown.body

    for body in [`{"text":"Less r"}`, `{"draft":true}`, `{"draft":false}`] {
      expect studio.revise("old", body).status() == 200
    }

    expect studio.revise_piece(song, piece_json("New", [line], "en")).status() == 200
    kill()
    start([])
    expect studio.get("/notes/old").json_at("clashes") == shown.json_at("clashes")
    expect sam.sightings("old").is_empty()

    with_boy = piece_json("New", ["boy beer = bɔ͡ɪ bɪ˞͡ə"], "en")
    expect studio.revise_piece(song, with_boy).status() == 409
    widened = studio.revise("old", marking(["add_examples"], spot(song, 1, 1)))
    expect widened.status() == 409 and widened.text_at("error") == "clash"

    expect studio.revise("old", marking(["unmark"], exception)).json_at("clashes") == "[]"
    expect sam.sightings("old") == ["1 ɪ͡ɚ", "2 ɪ͡ɚ"]
    expect studio.get("/replies").text_at("items.0.id") == reply
  })
}

// Version 2 missed the r-coloring of the first two vowels, and read the third as ɪ͡ə˞.
fn add_note_against_third_beer(edit state: State, key: InStudio) {
  put_old_note(edit state, key, [(1, 2), (2, 2)], [(3, 2)], place => {
    edit sound = place.description.sound
    if place.spot.word < 3 {
      sound.is_rhotic = false
    } else {
      (sound.symbol, sound.letter) = ("ɪ͡ə˞", "ɪ͡ə")
    }
  })
}

test "a note whose marks clash appears where its old description fits, until they're mended" {
  with_earlier_release(version: 2, add_note_against_third_beer, () => {
    Lesson { studio, sam, song } = open_lesson("beer bore beer boy = bɪ͡ə˞ bɔ͡ə˞ bɪ˞͡ə bɔ͡ɪ", "en")
    (example, exception) = (spot(song, 1, 2), spot(song, 3, 2))
    restart_on_old_data()

    shown = studio.get("/notes/old")
    expect json.decode<ShownNote>(shown.body).clashes == [
      Clash {
        exception: Marked { spot: exception, symbol: "ɪ͡ɚ" },
        examples: [Marked { spot: example, symbol: "ɪ͡ɚ" }],
      },
    ]
    expect shown.json_at("description.sound.is_rhotic") == "false"
    expect sam.sightings("old") == ["4 ɔ͡ɪ"]
    expect studio.get("/notes/old/suggestions").body == `{"reached":1,"items":[]}`

    reordered = studio.revise("old", marking(["unmark", "add_examples"], example))
    expect reordered.status() == 409 and reordered.text_at("error") == "clash"
    expect studio.get("/notes/old").body == shown.body

    expect studio.revise("old", marking(["unmark"], exception)).status() == 200
    expect sam.sightings("old") == ["1 ɪ͡ɚ", "2 ɔ͡ɚ", "3 ɪ͡ɚ"]
  })
}

// A note on the ends of these words. The first is an example, and each other one has a role.
const endings = "Tod Lob zog los Tod Lied = toːt loːp t͡soːk loːs toːt liːt"
type Role = unmarked | example | exception
data OldNote { roles: [Role; 5], were_examples_misread: Bool }

fn OldNote.marked(self, role: Role) -> List<Mark> {
  var marked = List<Mark>()
  for index, found in [Role.example] + @roles[..] {
    if found == role { marked.push((index + 1, 3)) }
  }

  marked
}

fn OldNote.spots(self, song: Str, role: Role) -> List<lyrics.Spot> {
  @marked(role).map(((word, sound)) => spot(song, word, sound))
}

// Its exceptions were taken to be stressed, which kept them out whatever the examples were.
fn OldNote.store(self, edit state: State, key: InStudio) {
  put_old_note(edit state, key, @marked(:example), @marked(:exception), place => {
    is_exception = @marked(:exception).has((place.spot.word, 3))
    if is_exception { place.description.stress = :primary }
    if is_exception or @were_examples_misread { place.description.sound.symbol = "?" }
  })
}

data Marked { spot: lyrics.Spot, symbol: Text }
data Clash { exception: Marked, examples: List<Marked> }
data Refusal is json.Json { detail: List<Clash> }

data ShownNote is json.Json {
  examples: List<Marked>,
  exceptions: List<Marked>,
  clashes: List<Clash>,
}

fn as_read(spots: [lyrics.Spot]) -> List<Marked> {
  spots.map(it => Marked { spot: it, symbol: ["t", "p", "k", "s", "t", "t"][it.word - 1] })
}

test "an updated note has its marks, and the clashes that posting them gets" (note: OldNote) {
  set_time_limit(5m)
  with_earlier_release(
    version: 2,
    (state, key) => note.store(edit state, key),
    () => {
      Lesson { studio, sam, song } = open_lesson(endings, "de")
      reply = restart_with_reply(sam)
      (examples, exceptions) = (note.spots(song, :example), note.spots(song, :exception))

      var clashes = List<Clash>()
      posted = studio.add_note("Afresh", examples, exceptions)
      if posted.status() == 201 {
        afresh = posted.text_at("id")
        expect sam.sightings("old") == sam.sightings(afresh)
        expect studio.coach.delete("{studio.path}/notes/{afresh}").status() == 204
      } else {
        clashes = json.decode<Refusal>(posted.body).detail
        expect studio.get("/notes/old/suggestions?symbol=s").int_at("items.size") == 0
      }

      expected = ShownNote { examples: as_read(examples), exceptions: as_read(exceptions), clashes }
      expect json.decode<ShownNote>(studio.get("/notes/old").body) == expected
      expect json.decode<ShownNote>(studio.get("/notes").json_at("items.0")) == expected

      // None of these changes a mark.
      seen = sam.sightings("old")
      for body in [
        `{"text":"New","draft":true}`,
        marking(["add_examples"], examples[0]),
        marking(["unmark"], spot(song, 1, 1)),
        `{"draft":false}`,
      ] {
        expect json.decode<ShownNote>(studio.revise("old", body).body) == expected
      }

      expect studio.get("/notes/old").text_at("text") == "New" and sam.sightings("old") == seen
      expect studio.get("/replies").text_at("items.0.id") == reply

      // A word can be changed just if it isn't marked.
      revised = studio.revise_piece(song, piece_json("New", [endings.replace("liːt", "liːs")]))
      expect revised.status() == if note.roles[4] == :unmarked { 200 } else { 409 }
      expect studio.revise_piece(song, piece_json("New", [endings])).status() == 200
    },
  )
}

// The first releases of version 2 still accepted this line.
fn add_note_on_forgotten_dot(edit state: State, key: InStudio) {
  sung = Lyrics { language: "de", lines: [stored_line("Frauen", "ˈfraʊ̯ən")] }
  state.pieces.put(key, Private(key.0, Piece { title: "Lied", lyrics: sung }))
  put_old_note(edit state, key, [(1, 5)], [], _ => {})
}

test "a line that was stored with a forgotten dot can be read, and keeps its note" {
  with_earlier_release(version: 2, add_note_on_forgotten_dot, () => {
    studio = open_studio("cora")
    sam = studio.enroll("sam")
    song = studio.add_piece("Lied", ["O = oː"])
    sam.learn(song)

    restart_on_old_data()
    path = "{studio.path}/pieces/{song}"
    expect studio.revise_piece(song, piece_json("New", ["Frauen = ˈfraʊ̯ən"])).status() == 400
    expect sam.client.get(path).text_at("lines.0.ipa") == "ˈfraʊ̯ən"
    expect studio.revise("old", `{"text":"Light"}`).status() == 200
    expect studio.get("/notes/old").text_at("examples.0.symbol") == "ə"
    expect sam.places() == [Noted { spot: spot(song, 1, 5), symbol: "ə", notes: ["old"] }]
  })
}

// Version 2 accepted this line.
fn add_note_on_soir(edit state: State, key: InStudio) {
  sung = Lyrics { language: "fr", lines: [stored_line("soir", "sw͡aʁ")] }
  state.pieces.put(key, Private(key.0, Piece { title: "Air", lyrics: sung }))
  put_old_note(edit state, key, [(1, 3)], [], _ => {})
}

test "a line that was stored with a consonant tied to a vowel can be read, and keeps its note" {
  with_earlier_release(version: 2, add_note_on_soir, () => {
    Lesson { studio, sam, song } = open_lesson("O = o", "fr")

    restart_on_old_data()
    path = "{studio.path}/pieces/{song}"
    expect studio.revise_piece(song, piece_json("New", ["soir = sw͡aʁ"], "fr")).status() == 400
    expect sam.client.get(path).text_at("lines.0.sounds.1.symbol") == "w͡a"
    expect studio.get("/notes/old").text_at("examples.0.symbol") == "ʁ"
    expect sam.sightings("old") == ["1 ʁ"]
    expect studio.get("/notes/old/suggestions?symbol={"w͡a".percent_encode()}").status() == 200
  })
}

// This is all that was stored of a reply before it was shown with its note's text and a name.
fn add_bare_reply(edit state: State, key: InStudio) {
  (note, student) = (state.notes.all().keys()[0].1, state.students.all().keys()[0].1)
  reply = Reply { note, student, author: student, text: "I lose it.", sent_at: Moment.epoch() }
  state.replies.put((key.0, "old"), Private(key.0, reply))
}

test "a reply from an earlier release is shown with its note's text and its student's name" {
  with_earlier_release(version: 2, add_bare_reply, by_student: true, () => {
    studio = open_studio("cora")
    sam = studio.enroll("sam")
    song = studio.add_piece("Lied", ["ich nicht = ʔɪç nɪçt"])
    expect studio.add_note("Keep it forward.", [spot(song, 1, 3)]).status() == 201

    restart_on_old_data()
    for list in [studio.get("/replies"), sam.client.get("{sam.path}/replies")] {
      expect list.text_at("items.0.note_text") == "Keep it forward."
      expect list.text_at("items.0.student_name") == "sam"
    }
  })
}
