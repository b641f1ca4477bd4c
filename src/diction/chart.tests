import ./descriptions { SoundClass }
import ./sounds { class_of }

test "each letter has one place on the chart" {
  by_articulation = articulations.flat_map(column => column.0.char_list())
  expect by_articulation.sorted() == manners.flat_map(row => row.0.char_list()).sorted()
  expect letters.size == by_articulation.size + vowels.sum(row => row.0.char_count())
}

test "each quality belongs to letters of the right kind" {
  expect voiceless.all(char => letter(char) is some(:consonant(_, _)))
  expect rounded.union(tense).all(char => letter(char) is some(:vowel(_, _)))
  expect rhotic.all(char => letter(char) is not none)
}

// Each letter with its usual phonetic name. These are written out apart from chart.stet, so that a
// slip there isn't repeated here.
const vowel_names = """
  i close front unrounded
  y close front rounded
  ɨ close central unrounded
  ʉ close central rounded
  ɯ close back unrounded
  u close back rounded
  ɪ near-close front unrounded
  ʏ near-close front rounded
  ʊ near-close back rounded
  e close-mid front unrounded
  ø close-mid front rounded
  ɘ close-mid central unrounded
  ɵ close-mid central rounded
  ɤ close-mid back unrounded
  o close-mid back rounded
  ə mid central unrounded
  ɚ mid central unrounded rhotic
  ɛ open-mid front unrounded
  œ open-mid front rounded
  ɜ open-mid central unrounded
  ɝ open-mid central unrounded rhotic
  ɞ open-mid central rounded
  ʌ open-mid back unrounded
  ɔ open-mid back rounded
  æ near-open front unrounded
  ɐ near-open central unrounded
  a open front unrounded
  ɶ open front rounded
  ɑ open back unrounded
  ɒ open back rounded
  """

const consonant_names = """
  p voiceless bilabial plosive
  b voiced bilabial plosive
  t voiceless alveolar plosive
  d voiced alveolar plosive
  ʈ voiceless retroflex plosive
  ɖ voiced retroflex plosive
  c voiceless palatal plosive
  ɟ voiced palatal plosive
  k voiceless velar plosive
  ɡ voiced velar plosive
  q voiceless uvular plosive
  ɢ voiced uvular plosive
  ʡ voiceless epiglottal plosive
  ʔ voiceless glottal plosive
  m voiced bilabial nasal
  ɱ voiced labiodental nasal
  n voiced alveolar nasal
  ɳ voiced retroflex nasal
  ɲ voiced palatal nasal
  ŋ voiced velar nasal
  ɴ voiced uvular nasal
  ʙ voiced bilabial trill
  r voiced alveolar trill rhotic
  ʀ voiced uvular trill rhotic
  ⱱ voiced labiodental tap
  ɾ voiced alveolar tap rhotic
  ɺ voiced alveolar lateral-tap rhotic
  ɽ voiced retroflex tap rhotic
  ɸ voiceless bilabial fricative
  β voiced bilabial fricative
  f voiceless labiodental fricative
  v voiced labiodental fricative
  θ voiceless dental fricative
  ð voiced dental fricative
  s voiceless alveolar fricative
  z voiced alveolar fricative
  ɬ voiceless alveolar lateral-fricative
  ɮ voiced alveolar lateral-fricative
  ʃ voiceless postalveolar fricative
  ʒ voiced postalveolar fricative
  ɧ voiceless postalveolar-velar fricative
  ʂ voiceless retroflex fricative
  ʐ voiced retroflex fricative
  ɕ voiceless alveolo-palatal fricative
  ʑ voiced alveolo-palatal fricative
  ç voiceless palatal fricative
  ʝ voiced palatal fricative
  x voiceless velar fricative
  ɣ voiced velar fricative
  ʍ voiceless labial-velar fricative
  χ voiceless uvular fricative
  ʁ voiced uvular fricative rhotic
  ħ voiceless pharyngeal fricative
  ʕ voiced pharyngeal fricative
  ʜ voiceless epiglottal fricative
  ʢ voiced epiglottal fricative
  h voiceless glottal fricative
  ɦ voiced glottal fricative
  ʋ voiced labiodental approximant
  ɹ voiced alveolar approximant rhotic
  ɻ voiced retroflex approximant rhotic
  j voiced palatal approximant
  ɥ voiced labial-palatal approximant
  ɰ voiced velar approximant
  w voiced labial-velar approximant
  l voiced alveolar lateral
  ɫ voiced alveolar lateral
  ɭ voiced retroflex lateral
  ʎ voiced palatal lateral
  ʟ voiced velar lateral
  ɓ voiced bilabial implosive
  ɗ voiced alveolar implosive
  ʄ voiced palatal implosive
  ɠ voiced velar implosive
  ʛ voiced uvular implosive
  ʘ voiceless bilabial click
  ǀ voiceless dental click
  ǁ voiceless alveolar click
  ǃ voiceless postalveolar click
  ǂ voiceless palatal click
  """

// The finer terms that the service puts in a wider class.
table grouped(term: Str) -> Str {
  "near-close"                          => "close"
  "close-mid" or "open-mid"             => "mid"
  "near-open"                           => "open"
  "postalveolar-velar"                  => "postalveolar"
  "alveolo-palatal" or "labial-palatal" => "palatal"
  "labial-velar"                        => "velar"
  "epiglottal"                          => "pharyngeal"
  "lateral-fricative"                   => "fricative"
  "lateral-tap"                         => "tap"
  else                                  => term
}

test "each vowel is in the classes that its name says" {
  for line in vowel_names.lines() {
    terms = line.words().list()
    expect class_of(terms[0]) == SoundClass {
      symbol: terms[0],
      letter: terms[0],
      kind: :vowel,
      height: Height.from_name(grouped(terms[1])),
      backness: Backness.from_name(terms[2]),
      is_rounded: terms.has("rounded"),
      is_tense: terms.has("close") or terms.has("close-mid"),
      is_diphthong: false,
      is_voiced: true,
      is_nasal: false,
      is_rhotic: terms.has("rhotic"),
      is_long: false,
      is_syllabic: true,
    }
  }
}

test "each consonant is in the classes that its name says" {
  for line in consonant_names.lines() {
    terms = line.words().list()
    manner = grouped(terms[3])
    expect class_of(terms[0]) == SoundClass {
      symbol: terms[0],
      letter: terms[0],
      kind: :consonant,
      articulation: Articulation.from_name(grouped(terms[2])),
      manner: Manner.from_name(manner),
      is_obstruent: manner is "plosive" | "fricative" | "implosive" | "click",
      is_palatalized: false,
      is_aspirated: false,
      is_voiced: terms.has("voiced"),
      is_nasal: manner == "nasal",
      is_rhotic: terms.has("rhotic"),
      is_long: false,
      is_syllabic: false,
    }
  }
}

test "the dental mark puts a consonant against the teeth, with the lip if its name says so" {
  for line in consonant_names.lines() {
    terms = line.words().list()
    uses_lip = terms[2] is "bilabial" | "labiodental"
    articulation: Articulation = if uses_lip { :labiodental } else { :dental }
    for plain in ["{terms[0]}", "{terms[0]}\u{361}f", "{terms[0]}\u{361}s"] {
      marked = plain + "\u{32a}"
      expect class_of(marked) == SoundClass { ..class_of(plain), symbol: marked, articulation }
    }
  }
}

test "every letter on the chart is named here" {
  named = (vowel_names.lines() + consonant_names.lines()).map(line => line.char_list()[0])
  expect named.sorted() == letters.keys().sorted()
}
