// A studio's library of pieces. The coach writes them, and her students can read them.
import error
import json { Json }
import server/http { Request, Response, SignedIn }
import server/private_rows { Private }
import server/verbs { Verbs }
import /src/access
import /src/diction/ipa
import /src/diction/lyrics { Language, Line, Lyrics, WordCountsDiffer }
import /src/state { database, Piece }
import /src/wording { Title }
import ./paging { Page, Wanted }
import ./refusals

pub fn add_routes(edit router: http.Router<Text>) {
  router.write("POST /studios/:studio/pieces", create)
  router.read("GET /studios/:studio/pieces", list)
  router.read("GET /studios/:studio/pieces/:piece", show)
  router.write("PUT /studios/:studio/pieces/:piece", revise)
  router.write("DELETE /studios/:studio/pieces/:piece", delete)
}

const max_sounds = 5_000

type LineText = Text where 1 <= it.char_count() <= 300
data NewLine { text: LineText, ipa: LineText }
type NewLines = List<NewLine> where 1 <= it.size <= 500
data NewPiece is Json { title: Title, language: Language, lines: NewLines }

fn NewPiece.parse(self) -> Piece {
  lines = List.filled_by(@lines.size, index => parse_line(@lines[index], index + 1))
  sound_count = lines.sum(line => line.sound_count())
  error.check(sound_count <= max_sounds, "a piece can have {max_sounds} sounds", code: "bad_lyrics")
  Piece { title: @title, lyrics: Lyrics { language: @language, lines } }
}

fn parse_line(new: NewLine, number: Int) -> Line {
  Line(new.text, new.ipa) catch failure {
    problem: error.Sentence = match failure {
      WordCountsDiffer(counts) =>
        "the text has {counts.written} words, but the IPA has {counts.transcribed}"
      ipa.Invalid(invalid) => explain(invalid)
    }

    refusal = error.bad_request("line {number}: {problem}", code: "bad_lyrics")
    ipa.Invalid(:unknown_symbol(symbol)) = failure else fail refusal
    fail refusals.with_detail(refusal, "{symbol}")
  }
}

fn explain(invalid: ipa.Invalid) -> error.Sentence {
  match invalid {
    :unknown_symbol(_) => "a symbol isn't an IPA letter or mark"
    :stray_mark => "a diacritic or a tie bar lacks its letter"
    :empty_syllable => "a syllable has no sounds"
    :consonant_tied_to_vowel =>
      "a consonant can't be tied to a vowel after it, so leave the tie out"
    :undivided_syllables => "two syllables need a dot or a stress mark between them"
  }
}

data Summary is Json { id: Text, title: Text, language: Text }

fn summary(id: Str, piece: Piece) -> Summary {
  Summary { id, title: piece.title, language: piece.lyrics.language }
}

fn create(caller: SignedIn<Text>, request: Request, studio: Str, new: NewPiece) -> Response {
  parsed = new.parse()
  database.write(request, caller, (state, tx) => {
    coach = access.coach_for(state, caller, studio)
    id = tx.new_id()
    state.pieces.insert(coach.key(id), Private(studio, parsed))
    http.json_of(201, summary(id, parsed))
  })
}

fn list(caller: SignedIn<Text>, request: Request, studio: Str, wanted: Wanted) -> Page<Summary> {
  database.read(request, state => {
    viewer = access.viewer_for(state, caller, studio)
    rows = state.pieces.all().under(studio)
    paging.reply(rows.page(wanted.from, wanted.limit, ((_, id), _) => {
      summary(id, viewer.piece(state, id))
    }))
  })
}

// A piece is shown with each sound's numbers, so that the coach can name its spot.
data SoundView { word: Int, sound: Int, symbol: Text? }
data LineView { line: Int, text: Text, ipa: Text, sounds: List<SoundView> }
data PieceView is Json { id: Text, title: Text, language: Text, lines: List<LineView> }

fn show(caller: SignedIn<Text>, request: Request, studio: Str, piece: Str) -> PieceView {
  database.read(request, state => {
    found = access.viewer_for(state, caller, studio).piece(state, piece)
    var lines = List<LineView>()
    for index, line in found.lyrics.lines {
      sounds = found.lyrics.places(piece, index + 1).map(place => SoundView {
        word: place.spot.word,
        sound: place.spot.sound,
        symbol: place.description.sound.symbol,
      })

      lines.push(LineView { line: index + 1, text: line.text, ipa: line.ipa, sounds })
    }

    PieceView { id: piece, title: found.title, language: found.lyrics.language, lines }
  })
}

fn revise(
  caller: SignedIn<Text>,
  request: Request,
  studio: Str,
  piece: Str,
  new: NewPiece,
) -> Response {
  parsed = new.parse()
  database.write(request, caller, (state, _) => {
    coach = access.coach_for(state, caller, studio)
    _ = coach.piece(state, piece)
    state.pieces.put(coach.key(piece), Private(studio, parsed))
    http.json_of(200, summary(piece, parsed))
  })
}

fn delete(caller: SignedIn<Text>, request: Request, studio: Str, piece: Str) -> Response {
  database.write(request, caller, (state, _) => {
    coach = access.coach_for(state, caller, studio)
    _ = coach.piece(state, piece)
    for key in state.students.all_with_key(it => it.piece, coach.key(piece)).keys() {
      var student = coach.student(state, key.1)
      student.repertoire.drop_piece(piece)
      state.students.put(key, Private(studio, student))
    }

    state.pieces.remove(coach.key(piece))
    http.empty(204)
  })
}
