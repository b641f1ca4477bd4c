// The coach's notes, and the examples and exceptions that she marks for them.
import error
import json { Json }
import server/http { Request, Response, SignedIn }
import server/private_rows { Private }
import server/verbs { Verbs }
import /src/access { Viewer }
import /src/diction/descriptions { Description, is_narrowest }
import /src/diction/lyrics { Place, Spot }
import /src/diction/reach { Clash, Marks, Reach }
import /src/note { Note }
import /src/state { database, State }
import /src/wording { Message }
import ./paging { Page, Wanted }
import ./refusals

pub fn add_routes(edit router: http.Router<Text>) {
  router.write("POST /studios/:studio/notes", create)
  router.read("GET /studios/:studio/notes", list)
  router.read("GET /studios/:studio/notes/:note", show)
  router.write("PATCH /studios/:studio/notes/:note", revise)
  router.write("DELETE /studios/:studio/notes/:note", delete)
}

const max_marks = 50

data PlaceView is Json { spot: Spot, word: Text, symbol: Text? }
data ClashView is Json { exception: PlaceView, examples: List<PlaceView> }

data NoteView is Json {
  id: Text,
  text: Text,
  draft: Bool,
  language: Text,
  description: Description,
  examples: List<PlaceView>,
  exceptions: List<PlaceView>,
  clashes: List<ClashView>,
}

fn place_view(place: Place) -> PlaceView {
  PlaceView { spot: place.spot, word: place.word, symbol: place.description.sound.symbol }
}

fn clash_view(clash: Clash) -> ClashView {
  ClashView { exception: place_view(clash.exception), examples: clash.examples.map(place_view) }
}

fn note_view(id: Str, note: Note) -> NoteView {
  marks = note.marks()
  NoteView {
    id,
    text: note.text,
    draft: note.is_draft,
    language: note.language(),
    description: note.description(),
    examples: marks.examples.map(place_view),
    exceptions: marks.exceptions.map(place_view),
    clashes: note.clashes().map(clash_view),
  }
}

// Looks the spots up in the studio's lyrics, and fails unless a description fits them.
fn reach_of(
  state: State,
  coach: Viewer,
  examples: [Spot],
  exceptions: [Spot],
  kept_language: Str? = none,
) -> Reach {
  // A note has an example, and one that already has a language keeps it.
  claim if examples.is_empty() { fails }
  claim if succeeds and kept_language is some(kept) { result.marks.language() == kept }

  // The note has just the marks that were sent, each with what the stored lyrics have there.
  claim if succeeds {
    has_spots(result.marks.examples, examples) and has_spots(result.marks.exceptions, exceptions)
  }

  claim if succeeds {
    every place in result.marks.examples + result.marks.exceptions {
      coach.piece(state, place.spot.piece).lyrics.place_at(place.spot) == place
    }
  }

  claim if succeeds {
    is_narrowest(result.description, result.marks.examples.map(place => place.description))
  }

  (wanted, unwanted) = (Set.of(examples).keys(), Set.of(exceptions).keys())
  if wanted.is_empty() {
    fail error.conflict("a note needs an example", code: "no_examples")
  }

  if wanted.size + unwanted.size > max_marks {
    fail error.conflict("a note can have {max_marks} marked spots", code: "too_many")
  }

  marks = Marks {
    examples: wanted.map(spot => place_at(state, coach, spot)),
    exceptions: unwanted.map(spot => place_at(state, coach, spot)),
  }

  // Each spot became one place, so no mark was lost or added.
  prove every at, spot in wanted { marks.examples[at].spot == spot }
  prove every at, spot in unwanted { marks.exceptions[at].spot == spot }
  prove has_spots(marks.examples, examples)
  prove has_spots(marks.exceptions, exceptions)

  match reach.find(marks, kept_language) {
    :found(found) => found
    :other_language(place) => fail refusals.with_detail(
      error.new(422, "a spot is in another language than the note", code: "other_language"),
      place_view(place),
    )
    :clashes(clashes) => fail refusals.with_detail(
      error.conflict("no description fits the examples without an exception", code: "clash"),
      clashes.map(clash_view),
    )
  }
}

spec fn has_spots(places: [Place], spots: [Spot]) -> Bool {
  (every place in places { spots.has(place.spot) }) and every spot in spots {
    any place in places { place.spot == spot }
  }
}

fn place_at(state: State, coach: Viewer, spot: Spot) -> Place {
  claim if succeeds {
    result.spot == spot and coach.piece(state, spot.piece).lyrics.place_at(spot) == result
  }

  if state.pieces.has(coach.key(spot.piece)) {
    if coach.piece(state, spot.piece).lyrics.place_at(spot) is some(place) { return place }
  }

  fail refusals.with_detail(error.new(422, "there's no such spot", code: "no_such_spot"), spot)
}

data NewNote is Json {
  text: Message,
  spot: Spot,
  examples: List<Spot> = [],
  exceptions: List<Spot> = [],
  draft: Bool = false,
}

fn create(caller: SignedIn<Text>, request: Request, studio: Str, new: NewNote) -> Response {
  database.write(request, caller, (state, tx) => {
    coach = access.coach_for(state, caller, studio)
    examples = [new.spot] + new.examples
    note = Note(new.text, reach_of(state, coach, examples, new.exceptions), new.draft)
    id = tx.new_id()
    state.notes.insert(coach.key(id), Private(studio, note))
    http.json_of(201, note_view(id, note))
  })
}

fn list(caller: SignedIn<Text>, request: Request, studio: Str, wanted: Wanted) -> Page<NoteView> {
  database.read(request, state => {
    coach = access.coach_for(state, caller, studio)
    rows = state.notes.all().under(studio)
    paging.reply(rows.page(wanted.from, wanted.limit, ((_, id), _) => {
      note_view(id, coach.note(state, id))
    }))
  })
}

fn show(caller: SignedIn<Text>, request: Request, studio: Str, note: Str) -> NoteView {
  database.read(request, state => {
    note_view(note, access.coach_for(state, caller, studio).note(state, note))
  })
}

data Revision is Json {
  text: Message?,
  draft: Bool? = none,
  unmark: List<Spot> = [],
  add_examples: List<Spot> = [],
  add_exceptions: List<Spot> = [],
}

fn Revision.kept(self, marked: [Place]) -> List<Spot> {
  // A mark stays until the coach unmarks it.
  claim every place in marked { result.has(place.spot) == not @unmark.has(place.spot) }

  marked.map(place => place.spot).filter(spot => not @unmark.has(spot))
}

// Whether these are just the marked spots, in their order. Marking a spot again adds nothing.
fn are_marked(spots: [Spot], marked: [Place]) -> Bool {
  Set.of(spots).keys() == marked.map(place => place.spot)
}

// Unmarking comes first, so one request can turn an example into an exception.
fn revise(
  caller: SignedIn<Text>,
  request: Request,
  studio: Str,
  note: Str,
  revision: Revision,
) -> Response {
  database.write(request, caller, (state, _) => {
    coach = access.coach_for(state, caller, studio)
    current = coach.note(state, note)
    marks = current.marks()
    examples = revision.kept(marks.examples) + revision.add_examples
    exceptions = revision.kept(marks.exceptions) + revision.add_exceptions

    // Marks are only judged when they change, since an update may have left them clashing.
    keeps_marks = are_marked(examples, marks.examples) and are_marked(exceptions, marks.exceptions)
    var revised = if keeps_marks {
      current
    } else {
      current.with_reach(reach_of(state, coach, examples, exceptions, current.language()))
    }

    revised.text = revision.text else current.text
    revised.is_draft = revision.draft else current.is_draft
    state.notes.put(coach.key(note), Private(studio, revised))
    http.json_of(200, note_view(note, revised))
  })
}

fn delete(caller: SignedIn<Text>, request: Request, studio: Str, note: Str) -> Response {
  database.write(request, caller, (state, _) => {
    coach = access.coach_for(state, caller, studio)
    _ = coach.note(state, note)
    state.remove_note(studio, note)
    http.empty(204)
  })
}
