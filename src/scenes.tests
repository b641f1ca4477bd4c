// Steps that the tests of the server share.
import json
import server/scenarios { Reply, TestClient, anonymous, as_user }
import ./diction/lyrics { Ordinal, Spot }
import ./main

pub fn with_server(scene: fn()) { scenarios.run(main.main, scene) }

pub fn sign_up(name: Str) -> TestClient {
  as_user(name).with_login(anonymous().post("/join", "name={name}&password={name}+password", :form))
}

pub fn log_in(name: Str) -> TestClient {
  as_user(name)
    .with_login(anonymous().post("/login", "name={name}&password={name}+password", :form))
}

pub data Studio { coach: TestClient, path: Text }

pub fn open_studio(name: Str) -> Studio {
  coach = sign_up(name)
  id = coach.post("/studios", json.object().put("name", "{name}'s studio").finish()).text_at("id")
  Studio { coach, path: "/studios/{id}" }
}

pub fn Studio.get(self, path: Str) -> Reply { @coach.get("{@path}{path}") }
pub fn Studio.post(self, path: Str, body: Str) -> Reply { @coach.post("{@path}{path}", body) }

// Returns the body that a student sends to enroll.
pub fn Studio.invite(self) -> Text {
  json.object().put("code", @post("/invitations", "").text_at("code")).finish()
}

pub data Student { client: TestClient, path: Text }

pub fn Studio.enroll(self, name: Str) -> Student {
  client = sign_up(name)
  id = client.post("{@path}/students", @invite()).text_at("id")
  Student { client, path: "{@path}/students/{id}" }
}

// Each line is its text and its IPA, as in "ich = ʔɪç".
pub fn piece_json(title: Str, lines: [Str], language: Str = "de") -> Text {
  sent = lines.map(line => {
    (text, ipa) = line.cut_text(" = ")
    SentLine { text, ipa: ipa else panic("a line has two halves") }
  })

  json.object().put("title", title).put("language", language).put("lines", sent).finish()
}

data SentLine is json.Json { text: Text, ipa: Text }

pub fn Studio.add_piece(self, title: Str, lines: [Str], language: Str = "de") -> Text {
  @post("/pieces", piece_json(title, lines, language)).text_at("id")
}

pub fn Studio.revise_piece(self, piece: Str, body: Str) -> Reply {
  @coach.put("{@path}/pieces/{piece}", body)
}

pub fn Student.learn(self, piece: Str) {
  expect @client.put("{@path}/pieces/{piece}", "").status() == 204
}

pub fn Student.schedule(self, starts_at: Str, program: [Text]) -> Reply {
  body = json.object().put("title", "Recital").put("starts_at", starts_at).put("program", program)
  @client.post("{@path}/performances", body.finish())
}

// A spot in a piece's first line.
pub fn spot(piece: Str, word: Ordinal, sound: Ordinal) -> Spot {
  Spot { piece, line: 1, word, sound }
}

// Posts a note on the first of the examples, and only sends `draft` if it's given.
pub fn Studio.add_note(
  self,
  text: Str,
  examples: [Spot],
  exceptions: [Spot] = [],
  draft: Bool? = none,
) -> Reply {
  var body = json.object().put("text", text).put("spot", examples[0]).put("examples", examples[1..])
  if draft is some(is_draft) { body = body.put("draft", is_draft) }
  @post("/notes", body.put("exceptions", exceptions).finish())
}

pub fn reply_json(note: Str, text: Str) -> Text {
  json.object().put("note", note).put("text", text).finish()
}

pub fn Studio.revise(self, note: Str, body: Str) -> Reply {
  @coach.patch("{@path}/notes/{note}", body)
}

// A studio with three pieces, and a student who has them all.
pub data Lieder { studio: Studio, sam: Student, a: Text, b: Text }

pub fn open_lieder() -> Lieder {
  studio = open_studio("cora")
  a = studio.add_piece("A", ["ich nicht = ʔɪç nɪçt", "dich leicht = dɪç la͡ɪçt"])
  b = studio.add_piece("B", ["nicht Mädchen = nɪçt ˈmɛːt.çən", "ach = ʔax"])
  c = studio.add_piece("C", ["Milch = mɪlç"], "de-at")
  sam = studio.enroll("sam")
  for piece in [a, b, c] { sam.learn(piece) }
  Lieder { studio, sam, a, b }
}

// These are written apart from the server's own types, so that a renamed field fails a test.
data Page<T> { items: List<T>, next: Text? }
Page<T: json.Json> is json.Json

pub data Noted { spot: Spot, symbol: Text, notes: List<Text> }
pub data NoteText { id: Text, text: Text }
pub data Passage is json.Json { places: List<Noted>, notes: List<NoteText> }

// Follows a list's cursors to its end, and returns the items of each page.
pub fn read_pages<T: json.Json + Owned>(
  reader: TestClient,
  path: Str,
  limit: Int = 50,
) -> List<List<T>> {
  var pages = List<List<T>>(), next: Text? = ""
  while next is some(cursor) {
    page = json.decode<Page<T>>(reader.get("{path}?limit={limit}&from={cursor}").body)
    pages.push(page.items)
    next = page.next
  }

  pages
}

fn first_passages(reader: TestClient, owner_path: Str) -> List<Passage> {
  json.decode<Page<Passage>>(reader.get("{owner_path}/passages").body).items
}

pub fn Student.passages(self) -> List<Passage> { first_passages(@client, @path) }

pub fn Studio.passages(self, note: Str) -> List<Passage> {
  first_passages(@coach, "{@path}/notes/{note}")
}

pub fn Student.places(self) -> List<Noted> { @passages().flat_map(passage => passage.places) }

// Each place where the student sees the note, as its word's number and its symbol, such as "2 ç".
pub fn Student.sightings(self, note: Str) -> List<Text> {
  @places().filter(place => place.notes.has(note)).map(place => "{place.spot.word} {place.symbol}")
}

// A studio with a piece of one line, and a student who has it.
pub data Lesson { studio: Studio, sam: Student, song: Text }

pub fn open_lesson(line: Str, language: Str) -> Lesson {
  studio = open_studio("cora")
  (sam, song) = (studio.enroll("sam"), studio.add_piece("Song", [line], language))
  sam.learn(song)
  Lesson { studio, sam, song }
}

pub fn marking(fields: [Str], marked: Spot) -> Text {
  spots: List<Spot> = [marked]
  json.encode(Map.of(fields, field => ("{field}", spots)))
}
