// Describes each sound of a line in full.
import ./chart { Manner }
import ./descriptions { Description, SoundClass, SyllablePart }
import ./ipa { Sound, Word }

const edge = SoundClass { kind: :edge }

// Returns a description of each sound in the word at this index.
pub fn describe_word(words: [Word], index: Int) -> List<Description> {
  word = words[index]
  classes = word.syllables.flat_map(syllable => syllable.sounds.map(classify))
  var described = List<Description>()
  for syllable in word.syllables {
    for in_syllable in 0..syllable.sounds.size {
      at = described.size
      (starts_word, ends_word) = (at == 0, at == classes.size - 1)
      described.push(Description {
        sound: classes[at],
        preceded_by: if starts_word { before_word(words, index) } else { classes[at - 1] },
        followed_by: if ends_word { after_word(words, index) } else { classes[at + 1] },
        stress: syllable.stress,
        is_stressed: syllable.stress != :unstressed,
        syllable_part: syllable_part(syllable.sounds, in_syllable),
        starts_syllable: in_syllable == 0,
        ends_syllable: in_syllable == syllable.sounds.size - 1,
        starts_word,
        ends_word,
      })
    }
  }

  described
}

fn before_word(words: [Word], index: Int) -> SoundClass {
  if index == 0 or not words[index - 1].is_linked_to_next { return edge }
  classify(words[index - 1].syllables.last()?.sounds.last() else panic("a word has a sound"))
}

fn after_word(words: [Word], index: Int) -> SoundClass {
  if not words[index].is_linked_to_next { return edge }
  classify(words[index + 1].syllables[0].sounds[0])
}

// A glide such as the ɪ̯ of aɪ̯ belongs to the nucleus. A word with no vowel is all onset.
fn syllable_part(sounds: [Sound], at: Int) -> SyllablePart {
  if sounds[at].is_vowel() or sounds[at].is_syllabic() { return :nucleus }
  if sounds[..at].any(sound => sound.is_syllabic()) { :coda } else { :onset }
}

fn classify(sound: Sound) -> SoundClass {
  var class = SoundClass {
    symbol: sound.text(),
    letter: Sound { letter: sound.letter, tied_to: sound.tied_to }.text(),
    is_voiced: is_voiced(sound),
    is_rhotic: chart.rhotic.has(sound.letter) or sound.marks.has('˞'),
    is_long: sound.marks.has('ː'),
    is_syllabic: sound.is_syllabic(),
  }

  match chart.letter(sound.letter) else panic("a sound's letter is on the chart") {
    :vowel(height, backness) => {
      class.kind = :vowel
      class.height = height
      class.backness = backness
      class.is_rounded = chart.rounded.has(sound.letter)
      class.is_tense = chart.tense.has(sound.letter)
      class.is_diphthong = sound.tied_to is not none
      class.is_nasal = sound.marks.has(nasal_mark)
    }
    :consonant(articulation, manner) => {
      class.kind = :consonant
      class.articulation = if sound.marks.has(dental_mark) { :dental } else { articulation }
      class.manner = if is_affricate(sound, manner) { :affricate } else { manner }
      class.is_obstruent = manner.is_obstruent
      class.is_palatalized = sound.marks.has('ʲ')
      class.is_aspirated = sound.marks.has('ʰ')
      class.is_nasal = manner == :nasal or sound.marks.has(nasal_mark)
    }
  }

  class
}

const nasal_mark: Char = '\u{303}'
const dental_mark: Char = '\u{32a}'
const voiced_mark: Char = '\u{32c}'
const voiceless_marks: [Char; 2] = ['\u{325}', '\u{30a}']

fn is_voiced(sound: Sound) -> Bool {
  if sound.marks.any(mark => voiceless_marks.has(mark)) { return false }
  sound.marks.has(voiced_mark) or not chart.voiceless.has(sound.letter)
}

fn is_affricate(sound: Sound, first_half: Manner) -> Bool {
  second = sound.tied_to else return false
  first_half == :plosive and chart.letter(second) is some(:consonant(_, :fricative))
}
