// Reads a transcription such as "ʔɪç ˈliː.bə dɪç" into words, syllables and sounds.
import unicode
import ./chart
import ./descriptions { Stress }
import ./diacritics { is_mark, is_tone, tie_bar }
import ./sounds { Sound }

pub data Syllable { stress: Stress = :unstressed, sounds: List<Sound> = [] }
pub data Word { syllables: List<Syllable>, is_linked_to_next: Bool = false }

pub spec fn Word.sounds(self) -> [Sound] { @syllables.flat_map(syllable => syllable.sounds) }

pub type Invalid =
  | unknown_symbol(Char)
  | stray_mark
  | empty_syllable
  | consonant_tied_to_vowel
  | undivided_syllables

// Other ways in which people type a symbol.
const respellings: List<(Text, Text)> = [
  // Marks on the other side of their letter.
  ("{diacritics.syllabic_above}", "{diacritics.syllabic}"),
  ("{diacritics.non_syllabic_above}", "{diacritics.non_syllabic}"),
  ("{diacritics.voiceless_above}", "{diacritics.voiceless}"),
  ("{diacritics.tie_bar_below}", "{tie_bar}"),
  // Characters that look like IPA's.
  ("g", "ɡ"),
  ("ε", "ɛ"),
  ("ǝ", "ə"),
  (":", "ː"),
  ("'", "ˈ"),
  // Ligatures.
  ("ʦ", "t͡s"),
  ("ʣ", "d͡z"),
  ("ʧ", "t͡ʃ"),
  ("ʤ", "d͡ʒ"),
]

pub fn parse(transcription: Str) -> List<Word> {
  var text = unicode.nfd(transcription)
  for (typed, standard) in respellings {
    if text.contains(typed) { text = text.replace(typed, standard) }
  }

  var words = List<Word>()
  for phrase in text.split_text("‿") {
    if not words.is_empty() { words[words.size - 1].is_linked_to_next = true }
    spellings = unicode.words(phrase)
    if spellings.is_empty() { fail Invalid.empty_syllable }
    for spelling in spellings { words.push(Word { syllables: parse_syllables(spelling) }) }
  }

  words
}

// Returns none unless the transcription is just one sound, with no stress mark.
pub fn parse_sound(transcription: Str) -> Sound? {
  words = parse(transcription) catch _ { return none }
  [word] = words else return none
  [Syllable { stress: :unstressed, sounds: [sound] }] = word.syllables else return none
  sound
}

fn parse_syllables(word: Str) -> List<Syllable> {
  var syllables = List<Syllable>()
  for dotted in word.split('.') {
    // A stress mark begins a syllable, with or without a dot before it.
    var rest = dotted
    loop {
      (stress, unmarked) = split_stress(rest)
      (spelling, after) = unicode.split_prefix_where(unmarked, char => char is not 'ˈ' | 'ˌ')
      syllables.push(Syllable { stress, sounds: parse_sounds(spelling) })
      if after.is_empty() { break }
      rest = after
    }
  }

  syllables
}

fn split_stress(text: Str) -> (Stress, Str) {
  if text.strip_prefix("ˈ") is some(rest) { return (:primary, rest) }
  if text.strip_prefix("ˌ") is some(rest) { return (:secondary, rest) }
  (:unstressed, text)
}

// A sound as it's typed: one letter or two, each with the marks that follow it.
data Spelling { first: Half, second: Half? = none }
data Half { letter: Char, marks: List<Char> = [] }

fn parse_sounds(syllable: Str) -> List<Sound> {
  var spellings = List<Spelling>(), is_tying = false
  for char in syllable.chars {
    is_letter = chart.letter(char) is not none
    if not is_letter and not is_mark(char) { fail Invalid.unknown_symbol(char) }
    if is_letter and not is_tying {
      spellings.push(Spelling { first: Half(char) })
      continue
    }

    if spellings.is_empty() { fail Invalid.stray_mark }
    edit spelling = spellings[spellings.size - 1]
    if is_letter {
      spelling.second = Half(char)
      is_tying = false
    } else if char == tie_bar {
      if is_tying or spelling.second is not none { fail Invalid.stray_mark }
      is_tying = true
    } else if edit spelling.second is some(second) {
      second.add_mark(char)
    } else {
      spelling.first.add_mark(char)
    }
  }

  if is_tying { fail Invalid.stray_mark }
  if spellings.is_empty() { fail Invalid.empty_syllable }
  spellings.map(spelling => spelling.sound())
}

// A compound letter is taken apart, so that it's read just as its base with its mark would be.
fn Half.new(letter: Char) -> Half {
  compound = diacritics.as_compound(letter) else return Half { letter }
  var half = Half { letter: compound.base }
  half.add_mark(compound.mark)
  half
}

fn Half.add_mark(edit self, mark: Char) {
  if diacritics.compound_of(@letter, mark) is some(compound) and compound.is_own_letter {
    @letter = compound.letter
  } else {
    @marks.push(mark)
  }
}

// A mark on either half applies to the whole sound.
fn Spelling.sound(self) -> Sound {
  var sound = Sound { letter: @first.letter, marks: @first.marks }
  if @second is some(second) {
    sound.tied_to = second.letter
    sound.marks.append(further_marks(@first.marks, second.marks))
  }

  for mark in diacritics.built_in { build_in(edit sound, mark) }
  diacritics.sort(edit sound.marks)
  sound
}

// What the second half adds to the first. A mark that's on both, as in tʲ͡sʲ, counts once. But a
// tone can come back to a pitch, so its letters only count once where the two halves overlap.
fn further_marks(first: [Char], second: [Char]) -> List<Char> {
  (begun, continued) = (first.filter(is_tone), second.filter(is_tone))
  var overlap = min(begun.size, continued.size)
  while begun.last_items(overlap) != continued.first_items(overlap) { overlap -= 1 }
  second.filter(mark => not is_tone(mark) and not first.has(mark)) + continued[overlap..]
}

// Makes the mark part of the last letter that can take it, so that ɪ˞͡ə is ɪ͡ɚ.
fn build_in(edit sound: Sound, mark: Char) {
  at = sound.marks.find(mark) else return
  if diacritics.compound_of(sound.tied_to else sound.letter, mark) is some(compound) {
    if sound.tied_to is none {
      sound.letter = compound.letter
    } else {
      sound.tied_to = compound.letter
    }

    _ = sound.marks.remove(at)
  } else if diacritics.compound_of(sound.letter, mark) is some(compound) {
    // A repeat would be shown on the second half, where it wouldn't count when it's read back.
    sound.letter = compound.letter
    sound.marks.retain(other => other != mark)
  }
}

// A tied sound has its first letter's qualities, so w͡a would leave its syllable with no vowel. This
// check and the next aren't part of `parse`, which has to read what earlier releases accepted.
pub fn check_ties(words: [Word]) {
  if words.any(word => word.syllables.any(syllable => syllable.sounds.any(hides_vowel))) {
    fail Invalid.consonant_tied_to_vowel
  }
}

fn hides_vowel(sound: Sound) -> Bool {
  second = sound.tied_to else return false
  not sound.is_vowel() and chart.letter(second) is some(:vowel(_, _))
}

// A forgotten dot would misplace notes.
pub fn check_syllables(words: [Word]) {
  if words.any(word => word.syllables.any(syllable => lacks_dot(syllable.sounds))) {
    fail Invalid.undivided_syllables
  }
}

// A syllable can only have several peaks if they're untied vowels that stand side by side.
fn lacks_dot(sounds: [Sound]) -> Bool {
  first = sounds.find_where(sound => sound.is_syllabic()) else return false
  last = sounds.find_last_where(sound => sound.is_syllabic()) else return false
  first < last and not sounds[first..last + 1].all(sound => {
    sound.is_vowel() and sound.is_syllabic() and sound.tied_to is none
  })
}
