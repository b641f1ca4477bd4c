// Runs the built server with the largest repertoire, the most notes and a student's most replies,
// and then with the largest library, on a real disk.
import exec
import json { Json }
import random
import settings
import unix
import web

data Login is Json { name: Text, password: Text }
data Joined is Json { token: Text }
data Created is Json { id: Text }
data Invitation is Json { code: Text }
data Line is Json { text: Text, ipa: Text }
data Spot is Json { piece: Text, line: Int = 1, word: Int = 1, sound: Int }
data Place { notes: List<Text> }
data Passage { piece: Text, line: Int, places: List<Place> }
data Passages is Json { items: List<Passage>, next: Text? }
data Reply { id: Text, note_text: Text, student_name: Text }
data Replies is Json { items: List<Reply>, next: Text? }
data Suggestion { spot: Spot, gains: Int }
data Suggestions is Json { reached: Int, items: List<Suggestion> }

// Starts the server, and waits until it says that it's ready.
fn start() -> exec.Child {
  program = settings.program("PROGRAM") else panic("PROGRAM isn't set")
  options = exec.Start { output: :pipe, error: :inherit, overrides: exec.any_environment() }
  :started(server) = exec.start(program, options) else panic("the server didn't start")
  if Exec.stream(server, :output)?.next() is none { panic("the server didn't start") }
  server
}

fn join(url: Url, name: Str) -> web.Client {
  var api = web.Client { site: web.site(url) }
  login = Login { name, password: "a long password" }
  token = api.post_json<Joined>("/join", json.encode(login)).token
  api.auth = web.bearer_from_secret(copy token, url)
  api
}

// Adds 200 pieces of 5,000 sounds each.
fn add_pieces(coach: web.Client, studio: Str) -> List<Text> {
  lines = List.filled(20, Line { text: "ä".repeat(300), ipa: "ai".repeat(125) })
  piece = json.object().put("title", "Vocalise").put("language", "de").put("lines", lines).finish()
  List.filled_by(200, _ => coach.post_json<Created>("/studios/{studio}/pieces", piece).id)
}

// Adds 1,000 notes of 50 marks each, which reach every sound of every piece.
fn add_notes(coach: web.Client, studio: Str, piece: Str) -> List<Text> {
  note = json.object()
    .put("text", "ä".repeat(2_000))
    .put("spot", Spot { piece, sound: 250 })
    .put("examples", List.filled_by(49, index => Spot { piece, sound: index + 1 }))
    .finish()
  List.filled_by(1_000, _ => coach.post_json<Created>("/studios/{studio}/notes", note).id)
}

// Adds the longest reply to each note, and returns them as they should be listed.
fn add_replies(sam: web.Client, studio: Str, student: Str, notes: [Text]) -> List<Reply> {
  posted = notes.map(note => {
    reply = json.object().put("note", note).put("text", "𝄞".repeat(2_000)).finish()
    id = sam.post_json<Created>("/studios/{studio}/students/{student}/replies", reply).id
    Reply { id, note_text: "ä".repeat(2_000), student_name: "sam" }
  })

  posted.reversed()
}

fn check_replies<E>(expected: [Reply], get_page: fn(Str) -> Replies fails E) {
  var listed = List<Reply>(), next: Text? = ""
  while next is some(cursor) {
    page = get_page(cursor)
    listed.extend(page.items)
    next = page.next
  }

  if listed != expected { panic("the replies aren't listed as they were posted") }
}

// Each line here is more than a page's work. This follows the pages on into the second piece.
fn check_pages(sam: web.Client, studio: Str, student: Str, next_program: [Text]) {
  var cursor = ""
  for number in 0..22 {
    page = sam.get_json<Passages>(
      "/studios/{studio}/students/{student}/passages?limit=200&from={cursor}"
    )
    [found] = page.items else panic("a page didn't end after one line")
    if found.piece != next_program[number / 20] { panic("the next performance isn't first") }
    if found.line != number % 20 + 1 { panic("a passage is missing") }
    if found.places.sum(place => place.notes.size) != 250 * 1_000 { panic("notes are missing") }
    cursor = page.next else panic("the other passages are missing")
  }
}

// A random letter with random marks, so that hardly any two places are alike.
fn varied_sound(edit rng: random.Rng, letters: Str) -> Text {
  choices = letters.char_list()
  var sound = "{choices[rng.below(choices.size)]}"
  for mark in "ʲʰː˞\u{303}\u{325}".chars {
    if rng.below(2) == 0 { sound.push_char(mark) }
  }

  sound
}

// Adds pieces of 5,000 sounds each.
fn add_varied_pieces(coach: web.Client, studio: Str, count: Int) {
  var rng = random.new(count)
  for _ in 0..count {
    lines = List.filled_by(250, _ => {
      syllables = List.filled_by(10, _ => {
        stress = [".", "ˈ", "ˌ"][rng.below(3)]
        "{stress}{varied_sound(edit rng, "ptkdɡfsʃçmnlʁj")}{varied_sound(edit rng, "aeiouɛɔɪyə")}"
      })

      Line { text: "la", ipa: syllables.join("").trim_prefix(".") }
    })

    piece = json.object().put("title", "Etude").put("language", "de").put("lines", lines).finish()
    _ = coach.post_json<Created>("/studios/{studio}/pieces", piece)
  }
}

// Takes the best suggestion for a new note, checks its gains, and returns how long it took to find.
fn check_suggestions(coach: web.Client, studio: Str, examples: [Spot]) -> Duration {
  note = json.object().put("text", "Hm").put("spot", examples[0]).put("examples", examples[1..])
  id = coach.post_json<Created>("/studios/{studio}/notes", note.finish()).id
  asked_at = Clock.monotonic()
  before = coach.get_json<Suggestions>("/studios/{studio}/notes/{id}/suggestions?limit=200")
  waited = Clock.monotonic() - asked_at
  if before.items.size != 200 { panic("suggestions are missing") }

  chosen = before.items[..1].map(best => best.spot)
  revision = json.object().put("add_examples", chosen).finish()
  _ = coach.request("/studios/{studio}/notes/{id}", web.Request {
    method: "PATCH",
    body: :json(revision),
  })

  reached = coach.get_json<Suggestions>("/studios/{studio}/notes/{id}/suggestions").reached
  if reached != before.reached + before.items[0].gains { panic("the gains aren't exact") }
  waited
}

fn check_largest_library(coach: web.Client) {
  studio = coach.post_json<Created>("/studios", json.object().put("name", "Etudes").finish()).id
  lines: List<Line> = [Line { text: "stk sak", ipa: "stk sak" }]
  first = json.object().put("title", "Marked").put("language", "de").put("lines", lines).finish()
  piece = coach.post_json<Created>("/studios/{studio}/pieces", first).id

  // The most candidates, for which the limit allows for a much slower machine.
  add_varied_pieces(coach, studio, 200)
  (t, a) = (Spot { piece, word: 1, sound: 2 }, Spot { piece, word: 2, sound: 2 })
  if check_suggestions(coach, studio, [t, a]) > 15s { panic("suggestions are too slow") }

  // The most kinds of misfit, which take the most memory.
  add_varied_pieces(coach, studio, 799)
  _ = check_suggestions(coach, studio, [t])
}

fn main() {
  url = settings.url("URL") else panic("URL isn't set")
  var server = start()
  (coach, sam) = (join(url, "cora"), join(url, "sam"))
  studio = coach.post_json<Created>("/studios", json.object().put("name", "Lieder").finish()).id
  invitation = coach.post_json<Invitation>("/studios/{studio}/invitations", json.object().finish())
  student = sam.post_json<Created>("/studios/{studio}/students", json.encode(invitation)).id
  pieces = add_pieces(coach, studio)
  replies = add_replies(sam, studio, student, add_notes(coach, studio, pieces[0]))

  // Each performance is earlier than the one before it, so the last program comes first.
  for number in 0..4 {
    performance = json.object()
      .put("title", "Recital")
      .put("starts_at", "{2999 - number}-01-01T19:00:00Z")
      .put("program", pieces[number * 50..][..50])
      .finish()
    _ = sam.post_json<Created>("/studios/{studio}/students/{student}/performances", performance)
  }

  _ = exec.stop(server, :kill, 0s)
  server = start()
  check_pages(sam, studio, student, pieces[150..])
  check_replies(replies, cursor => {
    coach.get_json<Replies>("/studios/{studio}/replies?limit=200&from={cursor}")
  })

  check_replies(replies, cursor => {
    sam.get_json<Replies>("/studios/{studio}/students/{student}/replies?limit=200&from={cursor}")
  })

  check_largest_library(web.Client { ..join(url, "dana"), timeout: 2m })

  // On Windows, :term is a kill.
  stopped = exec.stop(server, :term, 10s)
  if stopped is not :exited(0) and Process.system() is not :windows {
    panic("the server didn't stop cleanly")
  }
}
