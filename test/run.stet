// Runs the built server with the largest repertoire, the most notes and a student's most replies,
// on a real disk.
import exec
import json { Json }
import settings
import web
import ./steps { Created, Line, Spot, join, start, stop }

data Invitation is Json { code: Text }
data Place { notes: List<Text> }
data Passage { piece: Text, line: Int, places: List<Place> }
data Passages is Json { items: List<Passage>, next: Text? }
data Reply { id: Text, note_text: Text, student_name: Text }
data Replies is Json { items: List<Reply>, next: Text? }

// Adds 200 pieces of 5,000 sounds each.
fn add_pieces(coach: web.Client, studio: Str) -> List<Text> {
  lines = List.filled(20, Line { text: "ä".repeat(300), ipa: "ai".repeat(125) })
  piece = json.object().put("title", "Vocalise").put("language", "de").put("lines", lines).finish()
  List.filled_by(200, _ => coach.post_json<Created>("/studios/{studio}/pieces", piece).id)
}

// Adds 1,000 notes of 50 marks each, which reach every sound of every piece.
fn add_notes(coach: web.Client, studio: Str, piece: Str) -> List<Text> {
  note = json.object()
    .put("text", "ä".repeat(2_000))
    .put("spot", Spot { piece, sound: 250 })
    .put("examples", List.filled_by(49, index => Spot { piece, sound: index + 1 }))
    .finish()
  List.filled_by(1_000, _ => coach.post_json<Created>("/studios/{studio}/notes", note).id)
}

// Adds the longest reply to each note, and returns them as they should be listed.
fn add_replies(sam: web.Client, studio: Str, student: Str, notes: [Text]) -> List<Reply> {
  posted = notes.map(note => {
    reply = json.object().put("note", note).put("text", "𝄞".repeat(2_000)).finish()
    id = sam.post_json<Created>("/studios/{studio}/students/{student}/replies", reply).id
    Reply { id, note_text: "ä".repeat(2_000), student_name: "sam" }
  })

  posted.reversed()
}

fn check_replies<E>(expected: [Reply], get_page: fn(Str) -> Replies fails E) {
  var listed = List<Reply>(), next: Text? = ""
  while next is some(cursor) {
    page = get_page(cursor)
    listed.extend(page.items)
    next = page.next
  }

  if listed != expected { panic("the replies aren't listed as they were posted") }
}

// Each line here is more than a page's work. This follows the pages on into the second piece.
fn check_pages(sam: web.Client, studio: Str, student: Str, next_program: [Text]) {
  var cursor = ""
  for number in 0..22 {
    page = sam.get_json<Passages>(
      "/studios/{studio}/students/{student}/passages?limit=200&from={cursor}"
    )
    [found] = page.items else panic("a page didn't end after one line")
    if found.piece != next_program[number / 20] { panic("the next performance isn't first") }
    if found.line != number % 20 + 1 { panic("a passage is missing") }
    if found.places.sum(place => place.notes.size) != 250 * 1_000 { panic("notes are missing") }
    cursor = page.next else panic("the other passages are missing")
  }
}

fn main() {
  url = settings.url("URL") else panic("URL isn't set")
  var server = start()
  (coach, sam) = (join(url, "cora"), join(url, "sam"))
  studio = coach.post_json<Created>("/studios", json.object().put("name", "Lieder").finish()).id
  invitation = coach.post_json<Invitation>("/studios/{studio}/invitations", json.object().finish())
  student = sam.post_json<Created>("/studios/{studio}/students", json.encode(invitation)).id
  pieces = add_pieces(coach, studio)
  replies = add_replies(sam, studio, student, add_notes(coach, studio, pieces[0]))

  // Each performance is earlier than the one before it, so the last program comes first.
  for number in 0..4 {
    performance = json.object()
      .put("title", "Recital")
      .put("starts_at", "{2999 - number}-01-01T19:00:00Z")
      .put("program", pieces[number * 50..][..50])
      .finish()
    _ = sam.post_json<Created>("/studios/{studio}/students/{student}/performances", performance)
  }

  _ = exec.stop(server, :kill, 0s)
  server = start()
  check_pages(sam, studio, student, pieces[150..])
  check_replies(replies, cursor => {
    coach.get_json<Replies>("/studios/{studio}/replies?limit=200&from={cursor}")
  })

  check_replies(replies, cursor => {
    sam.get_json<Replies>("/studios/{studio}/students/{student}/replies?limit=200&from={cursor}")
  })

  stop(server)
}
