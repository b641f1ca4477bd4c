// Describes a sound, counting words and sounds from 1.
fn at(transcription: Str, word: Int, sound: Int) -> Description {
  describe_word(ipa.parse(transcription), word - 1)[sound - 1]
}

test "a sound is described with its neighbors, its stress and its position" {
  b = at("ʔɪç ˈliː.bə", 2, 3)
  expect b.preceded_by.symbol == "iː" and b.sound.symbol == "b" and b.followed_by.symbol == "ə"
  expect b.stress == :unstressed and b.is_stressed == false
  expect b.starts_syllable == true and b.ends_syllable == false
  expect b.starts_word == false and b.ends_word == false
  expect at("ˌliː.bə", 1, 2).is_stressed == true and at("ˌliː.bə", 1, 2).ends_syllable == true
}

test "a syllable has an onset, a nucleus and a coda" {
  parts = describe_word(ipa.parse("ʃtaɪ̯n.bn̩t"), 0).filter_map(sound => sound.syllable_part)
  expect parts == [:onset, :onset, :nucleus, :nucleus, :coda, :onset, :nucleus, :coda]
}

test "a glide is in the nucleus, and a word with no vowel is all onset" {
  parts = describe_word(ipa.parse("t͡si̯oːns"), 0).filter_map(sound => sound.syllable_part)
  expect parts == [:onset, :nucleus, :nucleus, :coda, :coda]
  expect describe_word(ipa.parse("pst"), 0).all(sound => sound.syllable_part == :onset)
}

test "surroundings stop at a word's edge, unless the words are linked" {
  expect at("lez a.mi", 1, 3).followed_by == edge and at("lez a.mi", 2, 1).preceded_by == edge
  expect at("lez‿a.mi", 1, 3).followed_by.symbol == "a" and at("lez‿a.mi", 1, 3).ends_word == true
  expect at("lez‿a.mi", 2, 1).preceded_by.symbol == "z" and at("lez‿a.mi", 2, 1).starts_word == true
}

test "Tod and Lob have in common a final voiceless plosive after oː" {
  found = descriptions.narrowest([at("toːt", 1, 3), at("loːp", 1, 3)])
  expect found.sound.symbol is none and found.sound.manner == :plosive
  expect found.fits(at("t͡soːk", 1, 3))
  expect not found.fits(at(each("loːs", "loːb", "liːt", "loːpt", "ˈloːp"), 1, 3))
}

test "another example widens the description" {
  examples = [at("ʔɪç", 1, 3), at("pɛç", 1, 3)]
  expect not descriptions.narrowest(examples[..1]).fits(at("ʔɛç", 1, 3))
  expect descriptions.narrowest(examples).fits(at("ʔɛç", 1, 3))
  expect not descriptions.narrowest(examples).fits(at("dʊç", 1, 3))
}
