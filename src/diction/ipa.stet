// Reads a transcription such as "ʔɪç ˈliː.bə dɪç" into words, syllables and sounds.
import unicode
import ./chart

// One sound: a letter, a second one if a tie bar joins them, and the marks that modify them.
// The marks are sorted, so that the order in which they were typed doesn't matter. But tone letters
// keep their order among themselves, since that's the tone's shape.
pub data Sound { letter: Char, tied_to: Char? = none, marks: List<Char> = [] }

pub type Stress = primary | secondary | unstressed
pub data Syllable { stress: Stress = :unstressed, sounds: List<Sound> = [] }
pub data Word { syllables: List<Syllable>, is_linked_to_next: Bool = false }

pub spec fn Word.sounds(self) -> [Sound] { @syllables.flat_map(syllable => syllable.sounds) }

pub type Invalid =
  | unknown_symbol(Char)
  | stray_mark
  | empty_syllable
  | consonant_tied_to_vowel
  | undivided_syllables

const tie_bar: Char = '\u{361}'
const syllabic_mark: Char = '\u{329}'
const non_syllabic_mark: Char = '\u{32f}'
const cedilla: Char = '\u{327}'

// Other ways in which people type a symbol. The first three are marks that may go above a letter.
// The last three are taken apart, as NFD does with ç, until their whole sound has been read.
const respellings: List<(Text, Text)> = [
  ("\u{30d}", "\u{329}"),
  ("\u{311}", "\u{32f}"),
  ("\u{30a}", "\u{325}"),
  ("g", "ɡ"),
  ("ε", "ɛ"),
  ("ǝ", "ə"),
  (":", "ː"),
  ("'", "ˈ"),
  ("\u{35c}", "\u{361}"),
  ("ʦ", "t͡s"),
  ("ʣ", "d͡z"),
  ("ʧ", "t͡ʃ"),
  ("ʤ", "d͡ʒ"),
  ("ɫ", "l\u{334}"),
  ("ɚ", "ə˞"),
  ("ɝ", "ɜ˞"),
]

// Letters that can also be typed as another letter with a mark.
table composed(letter: Char, mark: Char) -> Char? {
  'c' | '\u{327}' => 'ç'
  'l' | '\u{334}' => 'ɫ'
  'ə' | '˞'       => 'ɚ'
  'ɜ' | '˞'       => 'ɝ'
  _   | _         => none
}

pub fn parse(transcription: Str) -> List<Word> {
  var text = unicode.nfd(transcription)
  for (typed, standard) in respellings {
    if text.contains(typed) { text = text.replace(typed, standard) }
  }

  var words = List<Word>()
  for phrase in text.split_text("‿") {
    if not words.is_empty() { words[words.size - 1].is_linked_to_next = true }
    spellings = unicode.words(phrase)
    if spellings.is_empty() { fail Invalid.empty_syllable }
    for spelling in spellings { words.push(Word { syllables: parse_syllables(spelling) }) }
  }

  words
}

// Returns none unless the transcription is just one sound, with no stress mark.
pub fn parse_sound(transcription: Str) -> Sound? {
  words = parse(transcription) catch _ { return none }
  [word] = words else return none
  [Syllable { stress: :unstressed, sounds: [sound] }] = word.syllables else return none
  sound
}

fn parse_syllables(word: Str) -> List<Syllable> {
  var syllables = List<Syllable>()
  for dotted in word.split('.') {
    // A stress mark begins a syllable, with or without a dot before it.
    var rest = dotted
    loop {
      (stress, unmarked) = split_stress(rest)
      (spelling, after) = unicode.split_prefix_where(unmarked, char => char is not 'ˈ' | 'ˌ')
      syllables.push(Syllable { stress, sounds: parse_sounds(spelling) })
      if after.is_empty() { break }
      rest = after
    }
  }

  syllables
}

fn split_stress(text: Str) -> (Stress, Str) {
  if text.strip_prefix("ˈ") is some(rest) { return (:primary, rest) }
  if text.strip_prefix("ˌ") is some(rest) { return (:secondary, rest) }
  (:unstressed, text)
}

// A sound as it's typed: one letter or two, each with the marks that follow it.
data Spelling { first: Half, second: Half? = none }
data Half { letter: Char, marks: List<Char> = [] }

fn parse_sounds(syllable: Str) -> List<Sound> {
  var spellings = List<Spelling>(), is_tying = false
  for char in syllable.chars {
    is_letter = chart.letter(char) is not none
    if not is_letter and not is_mark(char) { fail Invalid.unknown_symbol(char) }
    if is_letter and not is_tying {
      spellings.push(Spelling { first: Half { letter: char } })
      continue
    }

    if spellings.is_empty() { fail Invalid.stray_mark }
    edit spelling = spellings[spellings.size - 1]
    if is_letter {
      spelling.second = Half { letter: char }
      is_tying = false
    } else if char == tie_bar {
      if is_tying or spelling.second is not none { fail Invalid.stray_mark }
      is_tying = true
    } else if edit spelling.second is some(second) {
      second.add_mark(char)
    } else {
      spelling.first.add_mark(char)
    }
  }

  if is_tying { fail Invalid.stray_mark }
  if spellings.is_empty() { fail Invalid.empty_syllable }
  spellings.map(spelling => spelling.sound())
}

// The cedilla of ç stays with its own half, since c͡ç isn't ç͡c.
fn Half.add_mark(edit self, mark: Char) {
  if @letter == 'c' and mark == cedilla { @letter = 'ç' } else { @marks.push(mark) }
}

// A mark on either half applies to the whole sound.
fn Spelling.sound(self) -> Sound {
  var sound = Sound { letter: @first.letter, marks: @first.marks }
  if @second is some(second) {
    sound.tied_to = second.letter
    sound.marks.append(further_marks(@first.marks, second.marks))
  }

  for mark in [cedilla, '\u{334}', '˞'] { sound.compose(mark) }
  sound.marks.sort_by(mark => if is_tone(mark) { '˥' } else { mark })
  sound
}

// What the second half adds to the first. A mark that's on both, as in tʲ͡sʲ, counts once. But a
// tone can come back to a pitch, so its letters only count once where the two halves overlap.
fn further_marks(first: [Char], second: [Char]) -> List<Char> {
  (begun, continued) = (first.filter(is_tone), second.filter(is_tone))
  var overlap = min(begun.size, continued.size)
  while begun.last_items(overlap) != continued.first_items(overlap) { overlap -= 1 }
  second.filter(mark => not is_tone(mark) and not first.has(mark)) + continued[overlap..]
}

fn is_tone(mark: Char) -> Bool { mark is '˥' | '˦' | '˧' | '˨' | '˩' }

// Makes the mark part of the last letter that can take it, so that ɪ˞͡ə is ɪ͡ɚ.
fn Sound.compose(edit self, mark: Char) {
  at = @marks.find(mark) else return
  if composed(@tied_to else @letter, mark) is some(whole) {
    if @tied_to is none { @letter = whole } else { @tied_to = whole }
    _ = @marks.remove(at)
  } else if composed(@letter, mark) is some(whole) {
    // A repeat would be shown on the second half, where it wouldn't count when it's read back.
    @letter = whole
    @marks.retain(other => other != mark)
  }
}

// Combining diacritics, and modifier letters such as ʰ, ʲ and ː.
fn is_mark(char: Char) -> Bool {
  char is '\u{2b0}'..='\u{36f}' | '\u{1d2c}'..='\u{1d61}' | '\u{1d9b}'..='\u{1dff}' | 'ⁿ'
}

// A tied sound has its first letter's qualities, so w͡a would leave its syllable with no vowel. This
// check and the next aren't part of `parse`, which has to read what earlier releases accepted.
pub fn check_ties(words: [Word]) {
  if words.any(word => word.syllables.any(syllable => syllable.sounds.any(hides_vowel))) {
    fail Invalid.consonant_tied_to_vowel
  }
}

fn hides_vowel(sound: Sound) -> Bool {
  second = sound.tied_to else return false
  not sound.is_vowel() and chart.letter(second) is some(:vowel(_, _))
}

// A forgotten dot would misplace notes.
pub fn check_syllables(words: [Word]) {
  if words.any(word => word.syllables.any(syllable => lacks_dot(syllable.sounds))) {
    fail Invalid.undivided_syllables
  }
}

// A syllable can only have several peaks if they're untied vowels that stand side by side.
fn lacks_dot(sounds: [Sound]) -> Bool {
  first = sounds.find_where(sound => sound.is_syllabic()) else return false
  last = sounds.find_last_where(sound => sound.is_syllabic()) else return false
  first < last and not sounds[first..last + 1].all(sound => {
    sound.is_vowel() and sound.is_syllabic() and sound.tied_to is none
  })
}

pub fn Sound.is_vowel(self) -> Bool { chart.letter(@letter) is some(:vowel(_, _)) }

// The second letter only counts for its r-coloring, so ɪ͡ɚ is rhotic and t͡ɹ isn't.
pub fn Sound.is_rhotic(self) -> Bool {
  chart.rhotic.has(@letter) or @marks.has('˞') or @tied_to is some('ɚ' | 'ɝ')
}

// Whether a syllable can be sung on this sound. In a tied diphthong, only one half is a glide.
pub fn Sound.is_syllabic(self) -> Bool {
  if not @is_vowel() { return @marks.has(syllabic_mark) }
  @tied_to is not none or not @marks.has(non_syllabic_mark)
}

pub Sound is Shown {
  fn text(self) -> Text {
    var symbol = if @tied_to is some(second) { "{@letter}{tie_bar}{second}" } else { "{@letter}" }

    // Diacritics take no room, and have to come first to stay on the letter.
    for mark in @marks.sorted_by(mark => unicode.char_width(mark)) { symbol.push_char(mark) }
    symbol
  }
}
