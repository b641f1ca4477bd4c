import ./ipa
import ./surroundings

// The class that a sound gets when the coach types it by itself.
pub fn class_of(symbol: Str) -> SoundClass {
  surroundings.describe_word(ipa.parse(symbol), 0)[0].sound
}

test "letters and marks give a sound its qualities" {
  expect class_of("øː") is SoundClass {
    height: some(:mid),
    backness: some(:front),
    is_rounded: some(true),
    is_tense: some(true),
    is_long: some(true),
    is_nasal: some(false),
    ..,
  }

  expect class_of("t͡ʃ").manner == :affricate and class_of("k͡p").manner == :plosive
  expect class_of(each("d", "t̬", "a")).is_voiced == true
  expect class_of(each("t", "d̥")).is_voiced == false
  expect class_of("t̪").articulation == :dental and class_of("t̪").letter == "t"
  expect class_of("tʲ").is_palatalized == true and class_of("tʰ").is_aspirated == true
  expect class_of("ɔ̃").is_nasal == true and class_of("ʁ").is_rhotic == true
  expect class_of("a͡ɪ̯").is_diphthong == true and class_of("a͡ɪ̯").is_syllabic == true
}

// Expects `marked` to be classed as `plain` is, apart from its symbol and what `change` sets.
fn expect_marked(plain: Str, marked: Str, change: fn(edit SoundClass)) {
  var expected = SoundClass { ..class_of(plain), symbol: marked }
  change(edit expected)
  expect class_of(marked) == expected
}

test "a mark changes its own quality, and no other" {
  expect_marked("e", "eː", class => class.is_long = true)
  expect_marked("l", "lː", class => class.is_long = true)
  expect_marked("ɛ", "ɛ\u{303}", class => class.is_nasal = true)
  expect_marked("w", "w\u{303}", class => class.is_nasal = true)
  expect_marked("ɑ", "ɑ˞", class => class.is_rhotic = true)
  expect_marked("n", "nʲ", class => class.is_palatalized = true)
  expect_marked("k", "kʰ", class => class.is_aspirated = true)
  expect_marked("d", "d\u{32a}", class => class.articulation = :dental)
  expect_marked("s", "s\u{32c}", class => class.is_voiced = true)
  expect_marked("ɡ", "ɡ\u{325}", class => class.is_voiced = false)
  expect_marked("ŋ", "ŋ\u{329}", class => class.is_syllabic = true)
  expect_marked("y", "y\u{32f}", class => class.is_syllabic = false)
  for other in ["kʷ", "kˑ", "kⁿ", "kᵊ", "kᶣ", "k\u{31a}"] {
    expect_marked("k", other, _ => {})
  }
}

test "a tied sound has its first letter's qualities, and the marks of both" {
  for (first, tied) in [("p", "p͡f"), ("t", "t͡s"), ("d", "d͡ʒ")] {
    expect class_of(tied)
      == SoundClass { ..class_of(first), symbol: tied, letter: tied, manner: :affricate }
  }

  for (first, tied) in [("k", "k͡p"), ("n", "n͡z"), ("ʃ", "ʃ͡x"), ("t", "t͡ɹ"), ("ç", "ç͡c")] {
    expect class_of(tied) == SoundClass { ..class_of(first), symbol: tied, letter: tied }
  }

  expect class_of("ɔ͡ɪ")
    == SoundClass { ..class_of("ɔ"), symbol: "ɔ͡ɪ", letter: "ɔ͡ɪ", is_diphthong: true }
  expect_marked("t͡s", "t͡sʲ", class => class.is_palatalized = true)
  expect class_of("tʲ͡s") == class_of("t͡sʲ")
}

// Every character that can follow a letter without beginning another sound.
fn all_marks() -> List<Char> {
  var marks = List<Char>()
  for code in 0..0x2100 {
    char = Char.of(u32(code)) else panic("that's below the surrogates")
    words = ipa.parse("k{char}") catch _ { continue }
    if not words[0].syllables[0].sounds[0].marks.is_empty() { marks.push(char) }
  }

  marks
}

test "marks that give a sound the same quality give it the same symbol" {
  plain = class_of(each("a", "n", "t"))
  letter = plain.symbol else panic("a sound has a symbol")
  var symbols = Map<SoundClass, Text?>()
  for mark in all_marks() {
    marked = class_of("{letter}{mark}")
    qualities = SoundClass { ..marked, symbol: plain.symbol }
    if qualities != plain {
      expect symbols.get_or_insert(qualities, marked.symbol) == marked.symbol
    }
  }
}

test "any mark means the same wherever it's typed in its sound" {
  for mark in all_marks() {
    expect class_of("t{mark}\u{361}s") == class_of("t\u{361}s{mark}")
    expect class_of("t{mark}\u{361}s{mark}") == class_of("t\u{361}s{mark}")
    for (whole, base, part) in [
      ("ç", "c", "\u{327}"),
      ("ɚ", "ə", "˞"),
      ("ɝ", "ɜ", "˞"),
      ("ɫ", "l", "\u{334}"),
    ] {
      expect class_of("{whole}{mark}").letter == whole
      expect class_of("{base}{part}{mark}") == class_of("{whole}{mark}")
      expect class_of("{base}{mark}{part}") == class_of("{whole}{mark}")
    }
  }
}

// Letters that have a mark built in, those that they're made from, and two that are neither.
const mergers = "ɚɝɫçəɜlcɪt".char_list()

test "a mark on either letter, or on both, gives a tied sound one symbol and the same qualities" {
  marks = all_marks()
  for first in mergers {
    for second in mergers {
      for mark in marks {
        // A cedilla makes c another letter, so c͡ç isn't ç͡c.
        if mark == '\u{327}' and (first == 'c' or second == 'c') { continue }

        // With such a letter, the mark would be there twice.
        if has_built_in(first, mark) or has_built_in(second, mark) { continue }
        on_second = class_of("{first}\u{361}{second}{mark}")
        expect class_of("{first}{mark}\u{361}{second}") == on_second
        expect class_of("{first}{mark}\u{361}{second}{mark}") == on_second
      }
    }
  }
}

fn has_built_in(letter: Char, mark: Char) -> Bool {
  (letter, mark) is ('ɚ' | 'ɝ', '˞') | ('ɫ', '\u{334}') | ('ç', '\u{327}')
}

// Each of those letters with up to two of these marks, by itself and tied to each of the others.
fn spellings(marks: Str) -> List<Text> {
  choices = marks.char_list().map(mark => "{mark}")
  endings = [""] + choices + choices.flat_map(mark => choices.map(next => mark + next))
  halves = mergers.flat_map(letter => endings.map(ending => "{letter}{ending}"))
  halves + halves.flat_map(first => halves.map(second => "{first}\u{361}{second}"))
}

test "a symbol that is shown is read back as the same sound" {
  for typed in spellings("˞\u{334}\u{327}ː") + spellings("˞˥˩") {
    class = class_of(typed)
    expect class_of(class.symbol else panic("a sound has a symbol")) == class
  }
}

test "a sound is rhotic wherever its r-coloring is written, and is the same with it written out" {
  for typed in spellings("˞\u{334}ː") {
    written_out = typed.replace("ɚ", "ə˞").replace("ɝ", "ɜ˞").replace("ɫ", "l\u{334}")
    expect class_of(typed).is_rhotic == written_out.contains("˞")
    expect class_of(typed) == class_of(written_out)
  }
}

// Every tone of one, two or three letters.
fn all_tones() -> List<Text> {
  ones = "˥˦˧˨˩".char_list().map(pitch => "{pitch}")
  twos = ones.flat_map(first => ones.map(next => first + next))
  ones + twos + twos.flat_map(first => ones.map(next => first + next))
}

test "a tone is shown as it's written, wherever the sound's other marks are among its letters" {
  for tone in all_tones() {
    expect_marked("a\u{303}", "a\u{303}{tone}", _ => {})
    expect_marked("aːⁿ", "aː{tone}ⁿ", _ => {})
    for other in ["ː", "\u{303}", "˞", "ⁿ", "ˤ"] {
      for at in 0..tone.char_count() {
        (before, after) = cut_tone(tone, at)
        expect class_of("ə{before}{other}{after}") == class_of("ə{tone}{other}")
      }
    }
  }
}

fn cut_tone(tone: Str, at: Int) -> (Str, Str) { (tone[..at * "˥".size], tone[at * "˥".size..]) }

test "a tied sound keeps its tone's shape, however that's spread over its halves" {
  for tone in all_tones() {
    whole = class_of("a͡ɪ{tone}")
    expect whole.symbol == "a͡ɪ{tone}"
    expect class_of("a{tone}\u{361}ɪ") == whole and class_of("a{tone}\u{361}ɪ{tone}") == whole

    // Where the pitch changes, the tone can be divided, with or without the last pitch repeated.
    pitches = tone.char_list()
    if pitches.chunks_by(pitch => pitch).size < pitches.size { continue }
    for at in 1..pitches.size {
      (before, after) = cut_tone(tone, at)
      expect class_of("a{before}\u{361}ɪ{after}") == whole
      expect class_of("a{before}\u{361}ɪ{pitches[at - 1]}{after}") == whole
    }
  }
}
