// These tests break each rule in `State.rules` on purpose. The routes never do, so nothing else
// would notice if a rule were weakened or removed.
import tasks
import ./diction/lyrics { Language, Line, Ordinal, Spot }
import ./diction/reach { Marks }
import ./diction/repertoire { Performance }

fn sample_state() -> State {
  var state = State {}
  state.studios.put("cora", Private("cora", Studio { name: "Cora's studio" }))
  invite(edit state, 0)
  enroll(edit state, "sam")
  put_piece(edit state, "song")
  put_note(edit state, "note")
  add_reply(edit state, "reply", "sam")
  state
}

fn put_note(
  edit state: State,
  id: Str,
  transcription: Str = "ʔɪç",
  language: Language = "de",
  is_draft: Bool = false,
) {
  sung = Lyrics { ..sample_lyrics(transcription), language }
  marks = Marks { examples: sung.places("song", 1)[2..], exceptions: [] }
  :found(found) = reach.find(marks) else panic("one mark can't clash")
  state.notes.put(("cora", id), Private("cora", Note("Not ʃ", found, is_draft)))
}

fn sample_lyrics(transcription: Str = "ʔɪç") -> Lyrics {
  Lyrics { language: "de", lines: [Line("ich", transcription) catch _ { panic("that's IPA") }] }
}

fn put_piece(edit state: State, id: Str, transcription: Str = "ʔɪç") {
  piece = Piece { title: "Lied", lyrics: sample_lyrics(transcription) }
  state.pieces.put(("cora", id), Private("cora", piece))
}

fn invite(edit state: State, code: u8) {
  state.invitations.put(("cora", [code; 32]), Moment.epoch())
}

fn enroll(edit state: State, name: Str, piece: Str = "song") {
  student = Student { name, repertoire: Repertoire { pieces: [piece] } }
  state.students.put(("cora", name), Private("cora", student))
}

// Returns whether the rules let `user_id` make this edit to the sample state.
fn is_allowed(user_id: Str, make_edit: fn(edit State)) -> Bool {
  before = sample_state()
  var after = copy before, tx = saved_state.fake_tx(user_id, Moment.epoch())
  make_edit(edit after)
  saved_state.run_rules(before, after, edit tx)
  tx.broken_rule is none
}

test "only its coach changes a studio, its pieces and its notes" {
  user = each("cora", "sam")
  expect is_allowed(user, state => state.studios.remove("cora")) == (user == "cora")
  expect is_allowed(user, state => put_piece(edit state, "aria")) == (user == "cora")
  expect is_allowed(user, state => put_note(edit state, "another")) == (user == "cora")
}

test "only the coach invites" {
  user = each("cora", "sam")
  expect is_allowed(user, state => invite(edit state, 1)) == (user == "cora")
}

test "a student enrolls themselves, and uses up an invitation" {
  user = each("cora", "sam", "tia")
  expect not is_allowed(user, state => enroll(edit state, "tia"))
  expect (user == "tia") == is_allowed(user, state => {
    state.invitations.remove(("cora", [0; 32]))
    enroll(edit state, "tia")
  })
}

test "only a student and their coach change that student" {
  user = each("cora", "sam", "tia")
  expect is_allowed(user, state => state.remove_student("cora", "sam")) == (user != "tia")
}

test "a repertoire has only its studio's pieces" {
  expect not is_allowed("sam", state => enroll(edit state, "sam", "unknown"))
  expect not is_allowed("cora", state => {
    state.notes.remove(("cora", "note"))
    state.pieces.remove(("cora", "song"))
  })
}

test "a repertoire lists each piece once, including its programs'" {
  copies = each(0, 1, 2)
  recital = Performance { id: "1", title: "Recital", starts_at: Moment.epoch(), program: ["song"] }
  repertoire = Repertoire { pieces: List.filled(copies, "song"), performances: [recital] }
  expect (copies == 1) == is_allowed("sam", state => {
    state.students.put(("cora", "sam"), Private("cora", Student { name: "sam", repertoire }))
  })
}

test "the lyrics don't change under a mark" {
  expect is_allowed("cora", state => put_piece(edit state, "song", "dɪç"))
  expect not is_allowed("cora", state => put_piece(edit state, "song", "ʔɪʃ"))
}

test "a note keeps its language" {
  expect is_allowed("cora", state => put_note(edit state, "note", "dɪç"))
  expect not is_allowed("cora", state => put_note(edit state, "note", language: "nl"))
}

fn add_reply(edit state: State, id: Str, author: Str) {
  reply = Reply { note: "note", student: "sam", author, text: "Hm", sent_at: Moment.epoch() }
  state.replies.put(("cora", id), Private("cora", reply))
}

test "only its student and the coach write or delete a reply, each in their own name" {
  (user, author) = (each("cora", "sam", "tia"), each("cora", "sam", "tia"))
  may_write = user == author and user != "tia"
  expect is_allowed(user, state => add_reply(edit state, "another", author)) == may_write
  expect is_allowed(user, state => state.replies.remove(("cora", "reply"))) == (user != "tia")
}

test "nobody replies to a draft" {
  is_draft = each(false, true)
  is_saved = is_allowed("cora", state => {
    put_note(edit state, "note", is_draft: is_draft)
    add_reply(edit state, "another", "cora")
  })

  expect is_saved == not is_draft
}

test "a closed account leaves nothing behind, and each batch keeps the rules" {
  member = each("cora", "sam")
  var state = sample_state(), tx = saved_state.fake_tx(member, Moment.epoch()), has_more = true
  for number in 0..1_500 { add_reply(edit state, "{number}", "sam") }
  while has_more {
    before = copy state
    has_more = state.remove_member_batch(edit tx, member)
    saved_state.run_rules(before, state, edit tx)
    expect tx.broken_rule is none
  }

  expect state.replies.size() == 0 and state.students.size() == 0
  sizes = [state.studios.size(), state.invitations.size(), state.pieces.size(), state.notes.size()]
  expect sizes.all(size => size == if member == "cora" { 0 } else { 1 })
}

// Expects the quotas to allow `quota` rows, counting the sample state's one, and no more.
fn expect_quota(quota: Int, add_row: fn(edit State, Int)) {
  before = sample_state()
  total = each(quota, quota + 1)
  var after = copy before, tx = saved_state.fake_tx("cora", Moment.epoch())
  for number in 1..total { add_row(edit after, number) }
  guard_quotas(before, after, edit tx)
  expect (tx.broken_rule is none) == (total == quota)
}

test "invitations are limited" { expect_quota(200, (state, n) => invite(edit state, u8(n))) }
test "students are limited" { expect_quota(200, (state, n) => enroll(edit state, "{n}")) }

test "pieces are limited" {
  expect_quota(1_000, (state, n) => put_piece(edit state, "{n}"))
}

test "notes are limited" {
  expect_quota(1_000, (state, n) => put_note(edit state, "{n}"))
}

// Each page of passages reads all of its studio's notes.
test "reading 1,000 notes of 50 marks takes under 1 MB" {
  var state = State {}
  put_note(edit state, "note", "a".repeat(52))
  count = tasks.isolated(limits: tasks.Limits { memory: 1_000_000 }, () => {
    List.filled_by(1_000, _ => state.notes.get(("cora", "note"))).count(row => row is not none)
  })

  expect count == 1_000
}

// A word's number in a piece's first line, and a sound's number in that word.
pub type Mark = (Ordinal, Ordinal)

// Stores the note "old" on this piece, as a release that misread its sounds would have.
pub fn put_old_note(
  edit state: State,
  piece_key: InStudio,
  examples: [Mark],
  exceptions: [Mark],
  misread: fn(edit Place),
) {
  (studio, piece) = piece_key
  stored = state.pieces.get(piece_key) else panic("the piece is stored first")
  sung = open_row(stored, studio).lyrics
  places = (examples + exceptions).map(((word, sound)) => {
    var place = sung.place_at(Spot { piece, line: 1, word, sound }) else panic("that's in the line")
    misread(edit place)
    place
  })

  marks = Marks { examples: places[..examples.size], exceptions: places[examples.size..] }
  :found(found) = reach.find(marks) else panic("these marks agreed")
  state.notes.put((studio, "old"), Private(studio, Note("Hm", found)))
}

// Version 1 kept the mark above the y as a symbol of its own. The first word is spelled that way.
pub fn misread_first_eu(edit place: Place) {
  if place.spot.word == 1 { place.description.sound.symbol = "y\u{311}" }
}

fn state_from_version_1(exceptions: [Mark]) -> State {
  var state = State { phonetics_version: 1 }
  sung = Lyrics { language: "de", lines: [Line("eu eu", "ɔy\u{311} ɔy\u{32f}")] }
  state.pieces.put(("cora", "song"), Private("cora", Piece { title: "Lied", lyrics: sung }))
  put_old_note(edit state, ("cora", "song"), [(1, 2)], exceptions, misread_first_eu)
  state
}

fn reach_of(note: Note) -> reach.Reach { note.traveling("old").reach.value }

test "an old note is read again, and then reaches both spellings" {
  var state = state_from_version_1([])
  note = try state.reread_note(("cora", "old"))
  places = sample_lyrics(each("ɔy\u{311}", "ɔy\u{32f}")).places("aria", 1)
  expect note.text == "Hm" and reach_of(note).includes(places[1])

  state.notes.put(("cora", "old"), Private("cora", note))
  expect state.has_marked_places(("cora", "song")) and state.reread_note(("cora", "old")) is none
}

test "an old note doesn't lose an exception that only differed in its spelling" {
  var state = state_from_version_1([(2, 2)])
  was = try state.notes.get(("cora", "old"))?.read(private_rows.read_as("cora"))
  note = try state.reread_note(("cora", "old"))
  expect reach_of(note) == reach_of(was) and note.marks().exceptions == was.marks().exceptions
  expect note.clashes().map(clash => clash.exception) == was.marks().exceptions

  state.notes.put(("cora", "old"), Private("cora", note))
  expect state.has_marked_places(("cora", "song")) and state.reread_note(("cora", "old")) is none
}

test "a note's clashes end once an update tells its marks apart again" {
  var state = state_from_version_1([(2, 2)])
  state.notes.put(("cora", "old"), Private("cora", try state.reread_note(("cora", "old"))))
  sung = Lyrics { language: "de", lines: [Line("eu eu", "ɔy ɔy\u{32f}")] }
  state.pieces.put(("cora", "song"), Private("cora", Piece { title: "Lied", lyrics: sung }))

  note = try state.reread_note(("cora", "old"))
  expect note.clashes().is_empty() and reach_of(note).includes(sung.places("song", 1)[1])
}

test "the server can only change notes until it has read them again" {
  var before = sample_state()
  before.phonetics_version = each(1, current_phonetics_version)
  var after = copy before, tx = saved_state.fake_tx("", Moment.epoch())
  put_note(edit after, "another")
  saved_state.run_rules(before, after, edit tx)
  expect (tx.broken_rule is none) == (before.phonetics_version == 1)
}

// For upgrade.tests, which can't reach this field.
pub fn set_phonetics_version(edit state: State, version: Int) { state.phonetics_version = version }
