// The stored data. The files in state/ are parts of this module.
//
// A coach has one studio, whose id is her member id. Every row is private to its studio.
import server/private_rows { Private }
import server/rules
import server/saved_state { Tx }
import server/store
import ./approval { Approval }
import ./diction/lyrics { Lyrics, Place }
import ./diction/reach { Marks }
import ./diction/repertoire { Repertoire }
import ./note { Note }
import ./wording { Message, Title }

part state/quotas, state/removal, state/rules, state/update

pub type Studio { pub readonly name: Title }
pub Studio is store.Row

pub fn Studio.new(name: Title, _: Approval) -> Studio { Studio { name } }

pub data Piece { title: Title, lyrics: Lyrics }
pub data Student { name: Text, repertoire: Repertoire = Repertoire {} }

// A message about a note between a student and the coach, either of whom may be its author.
pub data Reply { note: Text, student: Text, author: Text, text: Message, sent_at: Moment }

// A studio's id, and the id of something in it.
pub type InStudio = (Text, Text)

pub data StudentIndexes { member: store.Index<Text>, piece: store.Index<InStudio> }

pub StudentIndexes is store.Indexes<InStudio, Private<Student>> {
  fn add_keys(edit self, key: InStudio, stored: Private<Student>) {
    (studio, member) = key
    @member.add(member)
    for piece in stored.read_for_index(@piece).repertoire.pieces { @piece.add((studio, piece)) }
  }
}

pub data NoteIndexes { marked_piece: store.Index<InStudio> }

pub NoteIndexes is store.Indexes<InStudio, Private<Note>> {
  fn add_keys(edit self, key: InStudio, stored: Private<Note>) {
    marked = stored.read_for_index(@marked_piece).marks().places()
    for place in marked { @marked_piece.add((key.0, place.spot.piece)) }
  }
}

// A thread is named by its studio, its note and its student.
pub data ReplyIndexes { student: store.Index<InStudio>, thread: store.Index<(Text, Text, Text)> }

pub ReplyIndexes is store.Indexes<InStudio, Private<Reply>> {
  fn add_keys(edit self, key: InStudio, stored: Private<Reply>) {
    reply = stored.read_for_index(@student)
    @student.add((key.0, reply.student))
    @thread.add((key.0, reply.note, reply.student))
  }
}

pub type State {
  pub studios: store.Table<Text, Private<Studio>> = store.Table(),
  // When each invitation expires, by its studio and the hash of its code.
  pub invitations: store.Table<(Text, [u8; 32]), Moment> = store.Table(),
  pub students: store.Table<InStudio, Private<Student>, store.InMemory, StudentIndexes> =
    store.Table(),
  pub pieces: store.Table<InStudio, Private<Piece>> = store.Table(),
  pub notes: store.Table<InStudio, Private<Note>, store.InMemory, NoteIndexes> = store.Table(),
  pub replies: store.Table<InStudio, Private<Reply>, store.InMemory, ReplyIndexes> = store.Table(),
  phonetics_version: Int = 1,
}

pub State is store.Tables

pub const database = saved_state.Database<State>.new()

// The rules and the update have no caller, so they look inside rows through these two. Everything
// else goes through access.stet.
fn read_row<T>(stored: Private<T>, studio: Str) -> read T? {
  from stored

  stored.read(private_rows.read_as(studio))
}

fn open_row<T>(stored: Private<T>, studio: Str) -> read T {
  from stored

  read_row(stored, studio) else panic("a row is stored under its own studio")
}
