// Runs generated requests against the server and against a plain model of rules 1 to 6 and 10 to 14
// in NOTES.md. The model shares no code with the server. Its notes are all on a word's last sound.
import json { Json }
import server/scenarios { Reply, day, kill, start, wait }
import ./diction/lyrics { Spot }
import ./scenes {
  Passage, Student, Studio, open_studio, piece_json, read_pages, reply_json, with_server,
}

// A word, with what tells its last sound and the vowel before that from the other words'.
table Word | ipa: Str | traits: Str {
  tod      | "toːt"   | "t alveolar plosive oː mid back rounded long"
  lob      | "loːp"   | "p bilabial plosive oː mid back rounded long"
  zog      | "t͡soːk"  | "k velar plosive oː mid back rounded long"
  los      | "loːs"   | "s alveolar fricative oː mid back rounded long"
  lied     | "liːt"   | "t alveolar plosive iː close front unrounded long"
  ich      | "ʔɪç"    | "ç palatal fricative ɪ close front unrounded short"
  pech     | "pɛç"    | "ç palatal fricative ɛ mid front unrounded short"
  ach      | "ʔax"    | "x velar fricative a open front unrounded short"
}

// Each song has two lines of two words. A position counts through all four.
table Song | language: Str {
  first    | "de"
  second   | "de"
  third    | "de"
  dutch    | "nl"
}

type Position = Int where 0 <= it < 4
data Mark { song: Song, position: Position }
type Marks = List<Mark> where it.size <= 2
type Singer = sam | tia
type Day = Int where 0 <= it < 3

// These sounds only come last in a word, so what's suggested for them stays within the model.
type Ending = Int where 0 <= it < 4
const endings: List<Text> = ["k", "s", "ç", "x"]

type Action =
  | post(Mark, Marks, Marks, is_draft: Bool)
  | set_draft(Bool)
  | add_example(Mark)
  | add_exception(Mark)
  | take_suggestion(Ending)
  | unmark_examples
  | move_examples(kept: List<Bool>, added: Marks)
  | reply(Singer, by_coach: Bool)
  | reword
  | delete_note
  | replace_word(Mark, Word)
  | learn(Singer, Song)
  | drop(Singer, Song)
  | schedule(Singer, Day, Song, Song)
  | cancel(Singer)
  | wait_a_day
  | crash

type Actions = List<Action> where it.size <= 20

data Note {
  id: Text,
  text: Text,
  language: Text,
  examples: List<Mark>,
  exceptions: List<Mark>,
  is_draft: Bool,
}

data Remark { id: Text, note: Text, singer: Singer }
data Concert { id: Text, day: Int, program: List<Song> }
data Pupil { student: Student, songs: List<Song> = [], concerts: List<Concert> = [] }

type World {
  studio: Studio,
  ids: List<Text>,
  words: List<List<Word>>,
  pupils: List<Pupil>,
  notes: List<Note> = [],
  replies: List<Remark> = [],
  today: Int = 0,
}

fn World.word(self, mark: Mark) -> Word { @words[Int(mark.song)][mark.position] }

// A word fits if it has every trait that all of the examples have.
fn World.fits(self, examples: [Mark], mark: Mark) -> Bool {
  @word(examples[0]).traits.words().all(name => {
    @word(mark).traits.words().has(name)
      or examples.any(example => not @word(example).traits.words().has(name))
  })
}

fn World.appears(self, note: Note, mark: Mark) -> Bool {
  mark.song.language == note.language
    and not note.exceptions.has(mark)
    and @fits(note.examples, mark)
}

fn every_mark() -> List<Mark> {
  Song.all.flat_map(song => List.filled_by(4, position => Mark { song, position }))
}

fn World.reached(self, note: Note) -> Int { every_mark().count(mark => @appears(note, mark)) }

data Suggested { spot: Spot, gains: Int }
data SeenSuggestions is Json { reached: Int, items: List<Suggested> }

fn World.suggestions(self, note: Note, symbol: Str) -> List<Suggested> {
  var found = List<Suggested>(), descriptions = List<List<Str>>()
  for mark in every_mark() {
    wider = Note { ..note, examples: note.examples + [mark] }
    is_candidate = mark.song.language == note.language
      and not @appears(note, mark)
      and @word(mark).ipa.ends_with(symbol)
      and not note.exceptions.any(exception => @fits(wider.examples, exception))
    description = @word(note.examples[0]).traits.words().filter(name => {
      wider.examples.all(example => @word(example).traits.words().has(name))
    })

    if is_candidate and not descriptions.has(description) {
      descriptions.push(description)
      found.push(Suggested { spot: @spot(mark), gains: @reached(wider) - @reached(note) })
    }
  }

  found.sorted_by(suggested => -suggested.gains)
}

fn World.practice_order(self, pupil: Pupil) -> List<Song> {
  var order = List<Song>()
  for concert in pupil.concerts.filter(it => it.day >= @today).sorted_by(it => it.day) {
    for song in concert.program { order.push_unique(song) }
  }

  for song in pupil.songs { order.push_unique(song) }
  order
}

data Sighting { spot: Spot, note: Text, text: Text? }

fn World.expected(self, pupil: Pupil) -> List<Sighting> {
  var seen = List<Sighting>()
  for song in @practice_order(pupil) {
    for position in 0..4 {
      mark = Mark { song, position }
      for note in @notes {
        if not note.is_draft and @appears(note, mark) {
          seen.push(Sighting { spot: @spot(mark), note: note.id, text: note.text })
        }
      }
    }
  }

  seen
}

fn seen_by(student: Student) -> List<Sighting> {
  var seen = List<Sighting>()
  for page in read_pages<Passage>(student.client, "{student.path}/passages", limit: 3) {
    for passage in page {
      texts = Map.of(passage.notes, note => (note.id, note.text))
      for place in passage.places {
        for id in place.notes {
          seen.push(Sighting { spot: place.spot, note: id, text: texts.get(id) })
        }
      }
    }
  }

  seen
}

data SeenReply is Json { id: Text, note_text: Text?, student_name: Text }
data SeenReplies is Json { items: List<SeenReply> }

fn World.shown(self, reply: Remark, to_coach: Bool) -> SeenReply {
  note = @notes.first_where(it => it.id == reply.note) else panic("a reply goes with its note")
  note_text: Text? = if note.is_draft and not to_coach { none } else { note.text }
  SeenReply { id: reply.id, note_text, student_name: reply.singer.name }
}

fn World.expect_replies(self) {
  newest_first = @replies.reversed()
  expect json.decode<SeenReplies>(@studio.get("/replies").body).items
    == newest_first.map(reply => @shown(reply, to_coach: true))
  for singer in Singer.all {
    student = @pupils[Int(singer)].student
    own = newest_first.filter(reply => reply.singer == singer)
    expect json.decode<SeenReplies>(student.client.get("{student.path}/replies").body).items
      == own.map(reply => @shown(reply, to_coach: false))
  }
}

fn World.spot(self, mark: Mark) -> Spot {
  (line, word) = (mark.position / 2 + 1, mark.position % 2 + 1)
  Spot { piece: @ids[Int(mark.song)], line, word, sound: 3 }
}

fn World.spots(self, marks: [Mark]) -> List<Spot> { marks.map(mark => @spot(mark)) }

fn song_json(song: Song, words: [Word]) -> Text {
  lines = [words[..2], words[2..]].map(pair => {
    "{pair[0].name} {pair[1].name} = {pair[0].ipa} {pair[1].ipa}"
  })

  piece_json(song.name, lines.map(line => line[..]), song.language)
}

data Named { spot: Spot }
data SeenClash { exception: Named, examples: List<Named> }
data Refusal is Json { detail: List<SeenClash> }

data Accepted is Json {
  text: Text,
  draft: Bool,
  language: Text,
  examples: List<Named>,
  clashes: List<SeenClash>,
}

// Expects the reply to refuse the note just if its marks disagree, and returns whether they agree.
fn World.expect_verdict(self, note: Note, reply: Reply) -> Bool {
  if note.examples.is_empty() {
    expect reply.text_at("error") == "no_examples"
    return false
  }

  if (note.examples + note.exceptions).any(mark => mark.song.language != note.language) {
    expect reply.text_at("error") == "other_language"
    return false
  }

  clashing = Set.of(@spots(note.exceptions.filter(mark => @fits(note.examples, mark))))
  if clashing.is_empty() {
    examples = Set.of(@spots(note.examples)).keys().map(spot => Named { spot })
    expect json.decode<Accepted>(reply.body) == Accepted {
      text: note.text,
      draft: note.is_draft,
      language: note.language,
      examples,
      clashes: [],
    }

    return true
  }

  clashes = json.decode<Refusal>(reply.body).detail
  expect clashes.map(clash => clash.exception.spot) == clashing.keys()
  for clash in clashes {
    named = note.examples.filter(mark => clash.examples.has(Named { spot: @spot(mark) }))
    expect note.exceptions.any(mark => @spot(mark) == clash.exception.spot and @fits(named, mark))
  }

  false
}

// Sends a revision of the latest note, and has `change` make the same one in the model.
fn World.revise<T: Json>(edit self, field: Str, value: T, change: fn(edit Note)) {
  @send_revision(json.object().put(field, value).finish(), change)
}

fn World.send_revision(edit self, body: Str, change: fn(edit Note)) {
  var note = @notes.last() else return
  change(edit note)
  if @expect_verdict(note, @studio.revise(note.id, body)) { @notes[@notes.size - 1] = note }
}

// Compares the latest note's suggestions with the model's, and returns them.
fn World.expect_suggestions(self, symbol: Str) -> SeenSuggestions? {
  note = try @notes.last()
  reply = @studio.get("/notes/{note.id}/suggestions?symbol={symbol.percent_encode()}")
  seen = json.decode<SeenSuggestions>(reply.body)
  expect seen == SeenSuggestions { reached: @reached(note), items: @suggestions(note, symbol) }
  seen
}

fn World.act(edit self, action: Action) {
  match action {
    :post(posted_on, more, exceptions, is_draft) => {
      (text, language) = ("Note {@notes.size}", posted_on.song.language)
      note = Note { id: "", text, language, examples: [posted_on] + more, exceptions, is_draft }
      reply = @studio.add_note(note.text, @spots(note.examples), @spots(exceptions), is_draft)
      if @expect_verdict(note, reply) { @notes.push(Note { ..note, id: reply.text_at("id") }) }
    }
    :set_draft(is_draft) => @revise("draft", is_draft, note => note.is_draft = is_draft)
    :add_example(mark) => @revise("add_examples", @spots([mark]), note => note.examples.push(mark))
    :add_exception(mark) =>
      @revise("add_exceptions", @spots([mark]), note => note.exceptions.push(mark))
    :take_suggestion(ending) => {
      before = @expect_suggestions(endings[ending]) else return
      best = before.items.first() else return
      @act(
        :add_example(
          every_mark().first_where(mark => @spot(mark) == best.spot)
            else panic("a suggestion is a word's last sound")
        )
      )
      expect @expect_suggestions(endings[ending])?.reached == before.reached + best.gains
    }
    :unmark_examples => if @notes.last() is some(latest) {
      others = @spots(latest.examples.filter(mark => mark != latest.examples[0]))
      @revise("unmark", others, note => note.examples.truncate(1))
    }
    :move_examples(kept, added) => if @notes.last() is some(latest) {
      var unmarked = List<Mark>()
      for at, mark in latest.examples {
        if kept.get(at) != true { unmarked.push(mark) }
      }

      body = json.object().put("unmark", @spots(unmarked)).put("add_examples", @spots(added))
      @send_revision(body.finish(), note => {
        note.examples = note.examples.filter(mark => not unmarked.has(mark)) + added
      })
    }
    :reply(singer, by_coach) => if @notes.last() is some(latest) {
      student = @pupils[Int(singer)].student
      (author, refusal) = if by_coach { (@studio.coach, 409) } else { (student.client, 404) }
      posted = author.post("{student.path}/replies", reply_json(latest.id, "Hm"))
      expect posted.status() == if latest.is_draft { refusal } else { 201 }
      if latest.is_draft { return }
      reply = Remark { id: posted.text_at("id"), note: latest.id, singer }
      expect json.decode<SeenReply>(posted.body) == @shown(reply, by_coach)
      @replies.push(reply)
    }
    :reword => @revise<Text>("text", "Reworded", note => note.text = "Reworded")
    :delete_note => if not @notes.is_empty() {
      oldest = @notes.remove(0)
      expect @studio.coach.delete("{@studio.path}/notes/{oldest.id}").status() == 204
      @replies.retain(reply => reply.note != oldest.id)
    }
    :replace_word(mark, word) => {
      var words = copy @words[Int(mark.song)]
      words[mark.position] = word
      is_marked = @notes.any(note => note.examples.has(mark) or note.exceptions.has(mark))
      is_refused = is_marked and word != @word(mark)
      status = @studio.revise_piece(@ids[Int(mark.song)], song_json(mark.song, words)).status()
      expect status == if is_refused { 409 } else { 200 }
      if not is_refused { @words[Int(mark.song)] = words }
    }
    :learn(singer, song) => {
      edit pupil = @pupils[Int(singer)]
      pupil.student.learn(@ids[Int(song)])
      pupil.songs.push_unique(song)
    }
    :drop(singer, song) => {
      edit pupil = @pupils[Int(singer)]
      reply = pupil.student.client.delete("{pupil.student.path}/pieces/{@ids[Int(song)]}")
      expect reply.status() == if pupil.songs.has(song) { 204 } else { 404 }
      pupil.songs.retain(other => other != song)
      for edit concert in pupil.concerts { concert.program.retain(other => other != song) }
    }
    :schedule(singer, on_day, opener, closer) => {
      edit pupil = @pupils[Int(singer)]
      program: List<Song> = [opener, closer]
      pieces = program.map(song => @ids[Int(song)])
      reply = pupil.student.schedule("2027-03-0{on_day + 1}T19:00:00Z", pieces)
      pupil.concerts.push(Concert { id: reply.text_at("id"), day: on_day, program })
      for song in program { pupil.songs.push_unique(song) }
    }
    :cancel(singer) => {
      edit pupil = @pupils[Int(singer)]
      concert = pupil.concerts.pop() else return
      path = "{pupil.student.path}/performances/{concert.id}"
      expect pupil.student.client.delete(path).status() == 204
    }
    :wait_a_day => {
      wait(day)
      @today += 1
    }
    :crash => {
      kill()
      start([])
    }
  }
}

// Sam starts with every song and Tia with none, and a wide note shows the order of their songs.
fn new_world() -> World {
  studio = open_studio("cora")
  words: List<List<Word>> = [
    [:tod, :lob, :ich, :pech],
    [:zog, :los, :ich, :lied],
    [:ach, :tod, :lied, :pech],
    [:tod, :ich, :ach, :los],
  ]

  ids = Song.all.map(
    song => studio.post("/pieces", song_json(song, words[Int(song)])).text_at("id")
  )
  pupils = Singer.all.map(singer => Pupil { student: studio.enroll(singer.name) })
  var world = World { studio, ids, words, pupils }
  for song in Song.all { world.act(:learn(:sam, song)) }
  (tod, lied) = (Mark { song: :first, position: 0 }, Mark { song: :second, position: 3 })
  world.act(:post(tod, [lied], [Mark { song: :first, position: 1 }], is_draft: false))
  world.act(:reply(:sam, by_coach: false))
  world
}

test "each student sees what the model says, whatever is done" (actions: Actions) with scenarios {
  set_time_limit(5m)
  with_server(() => {
    var world = new_world()
    for action in actions {
      world.act(action)
      for pupil in world.pupils { expect seen_by(pupil.student) == world.expected(pupil) }
      world.expect_replies()
    }
  })
}
