// Writes what was read with a space between sounds, a dot between syllables and a bar after words.
fn outline(transcription: Str) -> Text {
  words = parse(transcription).map(word => {
    word.syllables.map(syllable => syllable.sounds.map(sound => "{sound}").join(" ")).join(".")
  })

  words.join("|")
}

test "a line is divided into words, syllables and sounds" {
  expect outline(" ʔɪç  ˈliː.bə dɪç") == "ʔ ɪ ç|l iː.b ə|d ɪ ç"
  expect outline("t͡saɪ̯t ˈleː.bn̩") == "t͡s a ɪ̯ t|l eː.b n̩"
  expect outline("ʃɑ̃ːt v") == "ʃ ɑ̃ː t|v"
}

test "a stress mark begins a syllable" {
  words = parse(each("ˌa.moˈro.zo", "ˌa.mo.ˈro.zo"))
  stresses = words[0].syllables.map(syllable => syllable.stress)
  expect stresses == [:secondary, :unstressed, :primary, :unstressed]
}

test "an undertie links two words" {
  words = parse(each("lez‿a.mi sɔ̃", "lez‿ a.mi sɔ̃", "lez ‿ a.mi sɔ̃"))
  expect words.map(word => word.is_linked_to_next) == [true, false, false]
}

test "the same sounds are equal however they're typed" {
  expect parse("'gu:t") == parse("ˈɡuːt")
  expect parse("ɪc\u{327}") == parse("ɪ\u{e7}")
  expect parse("b\u{f5}") == parse("bo\u{303}")
  expect parse(each("ʦu", "t\u{35c}su")) == parse("t͡su")
  expect parse("ʣa ʧa ʤa") == parse("d͡za t͡ʃa d͡ʒa")
  expect parse("\u{3b5} \u{1dd}") == parse("\u{25b} \u{259}")
  expect parse("ʃːʲi") == parse("ʃʲːi")
  expect parse("ɡ\u{30a} ŋ\u{30d} y\u{311}") == parse("ɡ\u{325} ŋ\u{329} y\u{32f}")
}

test "sounds that only look alike stay apart" {
  expect parse("aːː") != parse("aː")
  expect outline("c͡ça") == "c͡ç a"
}

test "a transcription that can't be read is refused" {
  expect parse("lAb") fails :unknown_symbol('A')
  expect parse(each("ːa", "a.ʰa", "at͡", "t͡s͡ʃa")) fails :stray_mark
  expect parse(each("", " ", "a..a", "a.", "aˈ", "ˈˌa", "a‿", "‿a")) fails :empty_syllable
  expect check_syllables(parse(each("ˈliːbə", "leːbn̩"))) fails :undivided_syllables
}

test "whatever is read has a sound in every syllable" (picks: List<u8>) {
  alphabet = "aɪtsnː\u{361}\u{329}\u{32f}ˈˌ.‿ ".char_list()
  text = picks.map(pick => "{alphabet[Int(pick) % alphabet.size]}").join("")
  words = parse(text) catch _ { return }
  expect words.all(word => not word.syllables.is_empty())
  expect words.all(word => word.syllables.all(syllable => not syllable.sounds.is_empty()))
}

const some_letters = "aɪøɔtdsçʁnjʔ".char_list()
const some_marks = "ʰʲː\u{303}\u{325}".char_list()

type LetterPick = Int where 0 <= it < 12
type MarkPick = Int where 0 <= it < 5
data DrawnSound { letter: LetterPick, tied_to: LetterPick?, marks: List<MarkPick> }
data DrawnSyllable { stress: Stress, has_dot: Bool, first: DrawnSound, others: List<DrawnSound> }
data DrawnWord { is_linked_to_last: Bool, first: DrawnSyllable, others: List<DrawnSyllable> }

// Each of these adds its part to `typed`, and returns what should be read from that.
fn DrawnSound.write(self, edit typed: Text) -> Sound {
  (letter, tied_to) = (some_letters[@letter], @tied_to.map(pick => some_letters[pick]))
  marks = @marks.map(pick => some_marks[pick])
  typed.push_char(letter)
  if tied_to is some(second) { typed.add("\u{361}{second}") }
  for mark in marks { typed.push_char(mark) }
  Sound { letter, tied_to, marks: marks.sorted() }
}

fn DrawnSyllable.write(self, edit typed: Text) -> Syllable {
  if @stress != :unstressed {
    typed.add(if @stress == :primary { "ˈ" } else { "ˌ" })
  }

  var sounds = List<Sound>()
  for sound in [@first] + @others { sounds.push(sound.write(edit typed)) }
  Syllable { stress: @stress, sounds }
}

fn DrawnWord.write(self, edit typed: Text) -> Word {
  var syllables: List<Syllable> = [@first.write(edit typed)]
  for syllable in @others {
    if syllable.has_dot or syllable.stress == :unstressed { typed.add(".") }
    syllables.push(syllable.write(edit typed))
  }

  Word { syllables }
}

fn is_vowel(sound: Sound) -> Bool { "aɪøɔ".char_list().has(sound.letter) }

fn lacks_a_dot(syllable: Syllable) -> Bool {
  shape = syllable.sounds.map(sound => if is_vowel(sound) { "V" } else { "C" })
  has_diphthong = syllable.sounds.any(sound => sound.tied_to is not none and is_vowel(sound))
  middle = copy shape.join("").trim_chars("C")
  middle.contains("C") or (middle.size > 1 and has_diphthong)
}

test "a line is read back as it was written" (first: DrawnWord, others: List<DrawnWord>) {
  var typed = ""
  var words: List<Word> = [first.write(edit typed)]
  for word in others {
    typed.add(if word.is_linked_to_last { "‿" } else { " " })
    words[words.size - 1].is_linked_to_next = word.is_linked_to_last
    words.push(word.write(edit typed))
  }

  expect parse(typed) == words
  if words.any(word => word.syllables.any(lacks_a_dot)) {
    expect check_syllables(words) fails :undivided_syllables
  } else {
    check_syllables(words)
  }
}

test "the longest lines are read to their end" {
  expect parse("a ".repeat(150)).size == 150
  expect parse("ˈa".repeat(150))[0].syllables.size == 150
  expect parse("a".repeat(300))[0].syllables[0].sounds.size == 300
}
