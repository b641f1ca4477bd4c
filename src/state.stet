// The stored data, and the rules that every change has to follow.
//
// A coach has one studio, whose id is her member id. Every row is private to its studio.
import server/private_rows { Private }
import server/rules
import server/saved_state { Tx }
import server/store
import ./approval { Approval }
import ./diction/lyrics { Lyrics, Place }
import ./diction/reach { Marks }
import ./diction/repertoire { Repertoire }
import ./note { Note }
import ./wording { Message, Title }

pub type Studio { pub readonly name: Title }
pub Studio is store.Row

pub fn Studio.new(name: Title, _: Approval) -> Studio { Studio { name } }

pub data Piece { title: Title, lyrics: Lyrics }
pub data Student { name: Text, repertoire: Repertoire = Repertoire {} }

// A message about a note between a student and the coach, either of whom may be its author.
pub data Reply { note: Text, student: Text, author: Text, text: Message, sent_at: Moment }

// A studio's id, and the id of something in it.
pub type InStudio = (Text, Text)

pub data StudentIndexes { member: store.Index<Text>, piece: store.Index<InStudio> }

pub StudentIndexes is store.Indexes<InStudio, Private<Student>> {
  fn add_keys(edit self, key: InStudio, stored: Private<Student>) {
    (studio, member) = key
    @member.add(member)
    for piece in stored.read_for_index(@piece).repertoire.pieces { @piece.add((studio, piece)) }
  }
}

pub data NoteIndexes { marked_piece: store.Index<InStudio> }

pub NoteIndexes is store.Indexes<InStudio, Private<Note>> {
  fn add_keys(edit self, key: InStudio, stored: Private<Note>) {
    marked = stored.read_for_index(@marked_piece).marks().places()
    for place in marked { @marked_piece.add((key.0, place.spot.piece)) }
  }
}

// A thread is named by its studio, its note and its student.
pub data ReplyIndexes { student: store.Index<InStudio>, thread: store.Index<(Text, Text, Text)> }

pub ReplyIndexes is store.Indexes<InStudio, Private<Reply>> {
  fn add_keys(edit self, key: InStudio, stored: Private<Reply>) {
    reply = stored.read_for_index(@student)
    @student.add((key.0, reply.student))
    @thread.add((key.0, reply.note, reply.student))
  }
}

pub type State {
  pub studios: store.Table<Text, Private<Studio>> = store.Table(),
  // When each invitation expires, by its studio and the hash of its code.
  pub invitations: store.Table<(Text, [u8; 32]), Moment> = store.Table(),
  pub students: store.Table<InStudio, Private<Student>, store.InMemory, StudentIndexes> =
    store.Table(),
  pub pieces: store.Table<InStudio, Private<Piece>> = store.Table(),
  pub notes: store.Table<InStudio, Private<Note>, store.InMemory, NoteIndexes> = store.Table(),
  pub replies: store.Table<InStudio, Private<Reply>, store.InMemory, ReplyIndexes> = store.Table(),
  phonetics_version: Int = 1,
}

pub State is store.Tables

pub const database = saved_state.Database<State>.new()

// A note stores its marks' descriptions, so raise this whenever a sound is read or classed anew.
const current_phonetics_version = 3

// Brings the notes up to that version. It's safe to run this again after a crash.
pub fn reread_notes() {
  saved = database.state()
  if saved.phonetics_version == current_phonetics_version { return }
  for key in saved.notes.all().keys() {
    note = saved.reread_note(key) else continue
    database.change(rules.no_caller(), (state, tx) => {
      tx.allow_when_full()
      state.notes.put(key, Private(key.0, note))
    })
  }

  database.change(rules.no_caller(), (state, tx) => {
    tx.allow_when_full()
    state.phonetics_version = current_phonetics_version
  })
}

// Returns none if its marks are read just as before.
fn State.reread_note(self, key: InStudio) -> Note? {
  // The same spots are marked, in the same order.
  claim if result is some(updated)
      and @notes.row(key)?.read(private_rows.read_as(key.0)) is some(was) {
    have_same_spots(updated.marks().examples, was.marks().examples)
      and have_same_spots(updated.marks().exceptions, was.marks().exceptions)
  }

  reader = private_rows.read_as(key.0)
  stored = try @notes.get(key)
  note = stored.read(reader) else panic("a row is stored under its own studio")
  marks = Marks {
    examples: note.marks().examples.map(place => @reread_place(reader, place)),
    exceptions: note.marks().exceptions.map(place => @reread_place(reader, place)),
  }

  if marks == note.marks() { none } else { note.with_reading(marks) }
}

spec fn have_same_spots(now: [Place], before: [Place]) -> Bool {
  now.size == before.size and every at, place in now { place.spot == before[at].spot }
}

fn State.reread_place(self, reader: private_rows.Reader, place: Place) -> Place {
  stored = @pieces.get((reader.owner, place.spot.piece))
  stored?.read(reader)?.lyrics.place_at(place.spot) else panic("lyrics don't change under a mark")
}

pub fn State.remove_student(edit self, studio: Str, student: Str) {
  @students.remove((studio, student))
  _ = @replies.remove_range_by(it => it.student, :exactly((studio, student)))
}

pub fn State.remove_note(edit self, studio: Str, note: Str) {
  @notes.remove((studio, note))
  _ = @replies.remove_range_by(it => it.thread, :under((studio, note)))
}

// Deletes some of a closed account's data, and returns whether there may be more.
pub fn State.remove_member_batch(edit self, edit tx: Tx, _member_id: Str) -> Bool {
  // A new table won't compile until it's listed here.
  State {
    studios: _,
    invitations: _,
    students: _,
    pieces: _,
    notes: _,
    replies: _,
    phonetics_version: _,
  } = self

  member = tx.user_id
  if @students.all_with_key(it => it.member, member).limit(1).keys() is [(studio, _)] {
    @remove_student(studio, member)
    return true
  }

  if not @replies.remove_range(:under(member), limit: 1_000).is_empty() { return true }
  @studios.remove(member)
  _ = @invitations.remove_range(:under(member))
  _ = @students.remove_range(:under(member))
  _ = @pieces.remove_range(:under(member))
  _ = @notes.remove_range(:under(member))
  false
}

pub State is saved_state.Stored {
  keeps_members = true

  fn rules(before: State, after: State, edit tx: Tx) {
    // A new table won't compile until it's listed here.
    State { studios, invitations, students, pieces, notes, replies, phonetics_version: _ } = after
    user = copy tx.user_id

    is_rereading = user.is_empty() and before.phonetics_version != current_phonetics_version
    only_coach = studios.all_changes(before.studios, (studio, _, _) => studio == user)
      and pieces.all_changes(before.pieces, ((studio, _), _, _) => studio == user)
      and notes.all_changes(before.notes, ((studio, _), _, _) => studio == user or is_rereading)
    tx.guard_rule("only its coach changes a studio, its pieces and its notes", only_coach)

    coach_invites = invitations.all_changes(before.invitations, ((studio, _), _, new) => {
      new is none or studio == user
    })

    tx.guard_rule("only the coach invites", coach_invites)

    coach_or_self = students.all_changes(before.students, ((studio, student), old_row, _) => {
      used_invitation = invitations.count_under(studio) < before.invitations.count_under(studio)
      if old_row is none {
        student == user and used_invitation
      } else {
        student == user or studio == user
      }
    })

    tx.guard_rule(
      "a student enrolls by invitation, and is changed by them or the coach",
      coach_or_self,
    )

    pieces_exist = students.all_changes(before.students, ((studio, _), _, new) => {
      stored = new else return true
      stored.read(private_rows.read_as(studio)) is some(student)
        and student.repertoire.pieces.all(piece => pieces.has((studio, piece)))
    })

    pieces_stay = pieces.all_changes(before.pieces, (key, _, new) => {
      new is not none or students.count_by(it => it.piece, key) == 0
    })

    tx.guard_rule("a repertoire has only its studio's pieces", pieces_exist and pieces_stay)

    listed_once = students.all_changes(before.students, ((studio, _), _, new) => {
      stored = new else return true
      stored.read(private_rows.read_as(studio)) is some(student)
        and student.repertoire.lists_each_piece_once()
    })

    tx.guard_rule("a repertoire lists each piece once, including its programs'", listed_once)

    tx.guard_rule(
      "the lyrics don't change under a mark",
      pieces.all_changes(before.pieces, (key, _, _) => after.has_marked_places(key)),
      message: "A note marks a spot that this would change. Unmark it, or delete the note, first.",
    )

    same_language = notes.all_changes(before.notes, ((studio, _), old_row, new) => {
      (some(was), some(now)) = (old_row, new) else return true
      reader = private_rows.read_as(studio)
      was.read(reader)?.language() == now.read(reader)?.language()
    })

    tx.guard_rule("a note keeps its language", same_language)

    own_thread = replies.all_changes(before.replies, ((studio, _), old_row, new) => {
      stored = new else old_row else return true
      stored.read(private_rows.read_as(studio)) is some(reply)
        and (user == studio or user == reply.student)
        and (new is none or (old_row is none and reply.author == user))
    })

    tx.guard_rule("only its student and the coach write or delete a reply", own_thread)

    not_to_draft = replies.all_changes(before.replies, ((studio, _), _, new) => {
      reader = private_rows.read_as(studio)
      reply = new?.read(reader) else return true
      notes.get((studio, reply.note))?.read(reader)?.is_draft != true
    })

    tx.guard_rule("nobody replies to a draft", not_to_draft)
    guard_quotas(before, after, edit tx)
  }
}

// Whether each place that a note marks in this piece is still there, just as it was.
fn State.has_marked_places(self, key: InStudio) -> Bool {
  (studio, piece) = key
  reader = private_rows.read_as(studio)
  var missing = Set<Place>()
  for row in @notes.all_with_key(it => it.marked_piece, key) {
    stored = row.value()
    note = stored.read(reader) else panic("a row is stored under its own studio")
    missing.extend(note.marks().places().filter(place => place.spot.piece == piece))
  }

  stored = @pieces.get(key) else return missing.is_empty()
  revised = stored.read(reader) else panic("a row is stored under its own studio")
  for line in 1..=revised.lyrics.lines.size {
    for place in revised.lyrics.places(piece, line) { _ = missing.swap_remove(place) }
  }

  missing.is_empty()
}

// Requests may break these rules, and then get 409 with the message.
fn guard_quotas(before: State, after: State, edit tx: Tx) {
  few_invitations = after.invitations.count_under(tx.user_id) <= 200
  tx.guard_rule("invitations", few_invitations, message: "A studio can have 200 open invitations.")

  few_students = after.students.all_changes(before.students, ((studio, _), _, _) => {
    after.students.count_under(studio) <= 200
  })

  tx.guard_rule("students", few_students, message: "A studio can have 200 students.")

  few_pieces = after.pieces.count_under(tx.user_id) <= 1_000
  tx.guard_rule("pieces", few_pieces, message: "A studio can have 1,000 pieces.")

  few_notes = after.notes.count_under(tx.user_id) <= 1_000
  tx.guard_rule("notes", few_notes, message: "A studio can have 1,000 notes.")
}
