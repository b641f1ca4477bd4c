// Suggests the coach's next example for a note.
import error
import json { Json }
import server/http { Request, SignedIn }
import server/verbs { Verbs }
import /src/access { Viewer }
import /src/diction/ipa
import /src/diction/lyrics { Spot }
import /src/diction/suggestions { Suggestion, Survey }
import /src/note { Note }
import /src/state { database, State }
import ./paging { PageSize }

pub fn add_routes(edit router: http.Router<Text>) {
  // The counts have to be exact, so a survey isn't cut short when the server is busy. One of 1,000
  // full pieces, with every kind of mark on their sounds, takes up to 8 s and 400 MB.
  router.with(http.Options { slow: :finish, time_limit: 2m, memory: 1 << 30 }, group => {
    group.read("GET /studios/:studio/notes/:note/suggestions", list)
  })
}

// An empty `symbol` is refused, and isn't taken for a missing one.
data Wanted { symbol: Text?, limit: PageSize = paging.default_size }
Wanted is http.Query { null_is_none = false }

data SuggestionView { spot: Spot, word: Text, symbol: Text?, title: Text, text: Text, gains: Int }
data Suggestions is Json { reached: Int, items: List<SuggestionView> }

fn list(
  caller: SignedIn<Text>,
  request: Request,
  studio: Str,
  note: Str,
  wanted: Wanted,
) -> Suggestions {
  database.read(request, state => {
    coach = access.coach_for(state, caller, studio)
    current = coach.note(state, note)
    symbol = wanted.symbol.map(typed => read_symbol(typed))
    survey = survey_studio(state, coach, studio, current, symbol)

    // While a note's marks clash, any example that was suggested would be refused.
    best = if current.has_clashes() { [] } else { survey.best(wanted.limit) }
    Suggestions { reached: survey.reached, items: best.map(found => view(state, coach, found)) }
  })
}

fn read_symbol(typed: Str) -> Text {
  sound = ipa.parse_sound(typed)
    else fail error.bad_request("a symbol is one sound, with no stress mark", code: "bad_symbol")
  sound.text()
}

// Goes through the pieces in the order of a note's passages.
fn survey_studio(state: State, coach: Viewer, studio: Str, note: Note, symbol: Text?) -> Survey {
  var survey = note.new_survey(symbol)
  for (_, piece) in state.pieces.keys_in(:under(studio)) {
    sung = coach.piece(state, piece).lyrics
    if sung.language != note.language() { continue }
    for line in 1..=sung.lines.size {
      for place in sung.places(piece, line) { survey.add(place) }
    }
  }

  survey
}

fn view(state: State, coach: Viewer, found: Suggestion) -> SuggestionView {
  Suggestion { spot, gains } = found
  piece = coach.piece(state, spot.piece)
  place = piece.lyrics.place_at(spot) else panic("a suggestion is a place in the lyrics")
  SuggestionView {
    spot,
    word: place.word,
    symbol: place.description.sound.symbol,
    title: piece.title,
    text: piece.lyrics.lines[spot.line - 1].text,
    gains,
  }
}
