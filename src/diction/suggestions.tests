// Compares a survey with the plain way, which tries each place as an example and counts again.
import random
import ./descriptions { Description }
import ./lyrics { Language, Line, Lyrics }
import ./reach { Marks }

fn places_in(piece: Str, words: [Text], language: Language = "de") -> List<Place> {
  line = Line(words.map(_ => "la").join(" "), words.join(" "))
  Lyrics { language, lines: [line] }.places(piece, 1)
}

fn survey_of(places: [Place], note: Reach, symbol: Text? = none) -> Survey {
  var survey = Survey(Frozen.of(note), symbol)
  for place in places { survey.add(place) }
  survey
}

fn plain_suggestions(places: [Place], note: Reach, symbol: Text?) -> List<Suggestion> {
  reached = places.count(place => note.includes(place))
  var found = List<Suggestion>(), given = List<Description>()
  for place in places {
    is_wanted = match symbol {
      some(wanted) => place.description.sound.symbol == wanted
      none =>
        note.description.fits(Description { ..note.description, sound: place.description.sound })
    }

    if note.includes(place) or not is_wanted { continue }
    marks = Marks { ..note.marks, examples: note.marks.examples + [place] }
    :found(wider) = reach.find(marks) else continue
    if given.has(wider.description) { continue }
    given.push(wider.description)
    gains = places.count(other => wider.includes(other)) - reached
    at = found.count(earlier => earlier.gains >= gains)
    found.insert(at, Suggestion { spot: place.spot, gains })
  }

  found
}

// Between them, these differ in every field of a description.
const onsets: List<Text> = ["", "", "t", "t", "d", "tʰ", "tʲ", "k", "n", "ʁ", "t͡s", "ʃt"]
const peaks: List<Text> = ["a", "a", "aː", "ã", "i", "ɪ", "y", "u", "ɚ", "a͡ɪ", "aɪ̯", "n̩"]
const codas: List<Text> = ["", "", "t", "t", "tː", "ç", "n", "çt"]
const stresses: List<Text> = ["", "ˈ", "ˌ"]

fn pick<T: Copy>(edit rng: random.Rng, choices: [T]) -> T { choices[rng.below(choices.size)] }

fn random_word(edit rng: random.Rng) -> Text {
  syllables = List.filled_by(1 + rng.below(2), _ => {
    [stresses, onsets, peaks, codas].map(choices => pick(edit rng, choices)).join("")
  })

  syllables.join(".")
}

type Symbol = Int where 0 <= it < 4
const symbols: List<Text> = ["t", "a", "n̩", "θ"]

test "a survey suggests what trying every place would" (seed: Int, wanted: Symbol?, limit: u8) {
  var rng = random.new(seed)
  words = List.filled_by(30, _ => random_word(edit rng))
  german = places_in("first", words[..20]) + places_in("second", words[15..])
  places = places_in("dutch", words[..5], "nl") + german
  marks = Marks {
    examples: List.filled_by(1 + rng.below(3), _ => pick(edit rng, german)),
    exceptions: List.filled_by(rng.below(3), _ => pick(edit rng, german)),
  }

  :found(note) = reach.find(marks) else return
  symbol = wanted.map(index => symbols[index])
  survey = survey_of(places, note, symbol)
  expected = plain_suggestions(places, note, symbol)
  expect survey.reached == places.count(place => note.includes(place))
  expect survey.best(places.size) == expected
  expect survey.best(limit) == expected.first_items(limit)
}

test "places that widen a note alike are one suggestion, at the first of them" {
  places = places_in("song", ["ʔɪç", "pɛç", "dɪç", "blɛç"])
  :found(note) = reach.find(Marks { examples: [places[2]], exceptions: [] }) else panic("a clash")
  survey = survey_of(places, note)
  expect survey.reached == 2
  expect survey.best(50) == [Suggestion { spot: places[5].spot, gains: 2 }]
  expect survey_of([], note).best(50).is_empty()
}
