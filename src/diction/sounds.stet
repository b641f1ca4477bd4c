// A sound, its symbol and all of its qualities.
//
// Notes store these, so any change to them has to raise `current_phonetics_version`.
import unicode
import ./chart { Articulation, Manner }
import ./descriptions { SoundClass }
import ./diacritics { tie_bar }

// One sound: a letter, a second one if a tie bar joins them, and the marks that modify them.
// The marks are in the order that `diacritics.sort` gives them.
pub data Sound { letter: Char, tied_to: Char? = none, marks: List<Char> = [] }

pub Sound is Shown {
  fn text(self) -> Text {
    var symbol = if @tied_to is some(second) { "{@letter}{tie_bar}{second}" } else { "{@letter}" }

    // Diacritics take no room, and have to come first to stay on the letter.
    for mark in @marks.sorted_by(mark => unicode.char_width(mark)) { symbol.push_char(mark) }
    symbol
  }
}

pub fn Sound.is_vowel(self) -> Bool { chart.letter(@letter) is some(:vowel(_, _)) }

// Whether a syllable can be sung on this sound. In a tied diphthong, only one half is a glide.
pub fn Sound.is_syllabic(self) -> Bool {
  if not @is_vowel() { return @marks.has(diacritics.syllabic) }
  @tied_to is not none or not @marks.has(diacritics.non_syllabic)
}

pub fn classify(sound: Sound) -> SoundClass {
  var class = SoundClass {
    symbol: sound.text(),
    letter: Sound { letter: sound.letter, tied_to: sound.tied_to }.text(),
    is_voiced: is_voiced(sound),
    is_rhotic: is_rhotic(sound),
    is_long: sound.marks.has(diacritics.long),
    is_syllabic: sound.is_syllabic(),
  }

  match chart.letter(sound.letter) else panic("a sound's letter is on the chart") {
    :vowel(height, backness) => {
      class.kind = :vowel
      class.height = height
      class.backness = backness
      class.is_rounded = chart.rounded.has(sound.letter)
      class.is_tense = chart.tense.has(sound.letter)
      class.is_diphthong = sound.tied_to is not none
      class.is_nasal = sound.marks.has(diacritics.nasal)
    }
    :consonant(articulation, manner) => {
      class.kind = :consonant
      class.articulation = articulation_of(sound, articulation)
      class.manner = if is_affricate(sound, manner) { :affricate } else { manner }
      class.is_obstruent = manner.is_obstruent
      class.is_palatalized = sound.marks.has(diacritics.palatalized)
      class.is_aspirated = sound.marks.has(diacritics.aspirated)
      class.is_nasal = manner == :nasal or sound.marks.has(diacritics.nasal)
    }
  }

  class
}

fn is_voiced(sound: Sound) -> Bool {
  if sound.marks.has(diacritics.voiceless) { return false }
  sound.marks.has(diacritics.voiced) or not chart.voiceless.has(sound.letter)
}

// The second letter only counts for its r-coloring, so ɪ͡ɚ is rhotic and t͡ɹ isn't.
fn is_rhotic(sound: Sound) -> Bool {
  chart.rhotic.has(sound.letter) or has_anywhere(sound, diacritics.r_coloring)
}

// Whether the sound has this mark, either by itself or built into one of its letters.
fn has_anywhere(sound: Sound, mark: Char) -> Bool {
  sound.marks.has(mark)
    or diacritics.as_compound(sound.letter)?.mark == mark
    or (sound.tied_to is some(second) and diacritics.as_compound(second)?.mark == mark)
}

// The dental mark brings in the teeth. A sound that's made with the lip still uses it.
fn articulation_of(sound: Sound, unmarked: Articulation) -> Articulation {
  if not sound.marks.has(diacritics.dental) { return unmarked }
  if unmarked is :bilabial | :labiodental { :labiodental } else { :dental }
}

fn is_affricate(sound: Sound, first_half: Manner) -> Bool {
  second = sound.tied_to else return false
  first_half == :plosive and chart.letter(second) is some(:consonant(_, :fricative))
}
