// Writes what was read with a space between sounds, a dot between syllables and a bar after words.
fn outline(transcription: Str) -> Text {
  words = parse(transcription).map(word => {
    word.syllables.map(syllable => syllable.sounds.map(sound => "{sound}").join(" ")).join(".")
  })

  words.join("|")
}

test "a line is divided into words, syllables and sounds" {
  expect outline(" ʔɪç  ˈliː.bə dɪç") == "ʔ ɪ ç|l iː.b ə|d ɪ ç"
  expect outline("t͡saɪ̯t ˈleː.bn̩") == "t͡s a ɪ̯ t|l eː.b n̩"
  expect outline("ʃɑ̃ːt v") == "ʃ ɑ̃ː t|v"
}

test "a stress mark begins a syllable" {
  words = parse(each("ˌa.moˈro.zo", "ˌa.mo.ˈro.zo"))
  stresses = words[0].syllables.map(syllable => syllable.stress)
  expect stresses == [:secondary, :unstressed, :primary, :unstressed]
}

test "an undertie links two words" {
  words = parse(each("lez‿a.mi sɔ̃", "lez‿ a.mi sɔ̃", "lez ‿ a.mi sɔ̃"))
  expect words.map(word => word.is_linked_to_next) == [true, false, false]
}

test "the same sounds are equal however they're typed" {
  expect parse("'gu:t") == parse("ˈɡuːt")
  expect parse("ɪc\u{327}") == parse("ɪ\u{e7}")
  expect parse("b\u{f5}") == parse("bo\u{303}")
  expect parse(each("ʦu", "t\u{35c}su")) == parse("t͡su")
  expect parse("ʃːʲi") == parse("ʃʲːi")
}

test "a transcription that can't be read is refused" {
  expect parse("lAb") fails :unknown_symbol('A')
  expect parse(each("ːa", "a.ʰa", "at͡", "t͡s͡ʃa")) fails :stray_mark
  expect parse(each("", " ", "a..a", "a.", "aˈ", "ˈˌa", "a‿", "‿a")) fails :empty_syllable
  expect parse(each("ˈliːbə", "leːbn̩")) fails :undivided_syllables
}

test "whatever is read has a sound in every syllable" (picks: List<u8>) {
  alphabet = "aɪtsnː\u{361}\u{329}\u{32f}ˈˌ.‿ ".char_list()
  text = picks.map(pick => "{alphabet[Int(pick) % alphabet.size]}").join("")
  words = parse(text) catch _ { return }
  expect words.all(word => not word.syllables.is_empty())
  expect words.all(word => word.syllables.all(syllable => not syllable.sounds.is_empty()))
}
