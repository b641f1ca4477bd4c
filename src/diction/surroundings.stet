// Describes each sound of a line in full.
import ./descriptions { Description, SoundClass, SyllablePart }
import ./ipa { Syllable, Word }
import ./sounds { Sound, classify }

const edge = SoundClass { kind: :edge }

// Returns a description of each sound in the word at this index.
pub fn describe_word(words: [Word], index: Int) -> List<Description> {
  require 0 <= index < words.size
  claim result.size == words[index].sounds().size
  claim every at, description in result { is_in_word(description, words, index, at) }
  claim has_syllables(result, words[index].syllables)

  word = words[index]
  classes = classes_of(word)
  var described = List<Description>()
  for number, syllable in word.syllables {
    invariant described.size == word.syllables[..number].sum(done => done.sounds.size)

    spec start = described.size
    for in_syllable in 0..syllable.sounds.size {
      invariant described.size == start + in_syllable
      invariant every at, description in described { is_in_word(description, words, index, at) }
      invariant has_syllables(described, word.syllables[..number])
      invariant every at in 0..in_syllable { is_in_syllable(described[start + at], syllable, at) }

      at = described.size
      (starts_word, ends_word) = (at == 0, at == classes.size - 1)
      described.push(Description {
        sound: classes[at],
        preceded_by: if starts_word { before_word(words, index) } else { classes[at - 1] },
        followed_by: if ends_word { after_word(words, index) } else { classes[at + 1] },
        stress: syllable.stress,
        is_stressed: syllable.stress != :unstressed,
        syllable_part: syllable_part(syllable.sounds, in_syllable),
        starts_syllable: in_syllable == 0,
        ends_syllable: in_syllable == syllable.sounds.size - 1,
        starts_word,
        ends_word,
      })
    }
  }

  described
}

fn classes_of(word: Word) -> List<SoundClass> {
  claim result.size == word.sounds().size
  claim every at, class in result { class == classify(word.sounds()[at]) }

  word.syllables.flat_map(syllable => syllable.sounds.map(classify))
}

// The description has the sound at this position of its word, and the sounds on each side of it.
spec fn is_in_word(description: Description, words: [Word], index: Int, at: Int) -> Bool {
  word = words.get(index) else return false
  sound = word.sounds().get(at) else return false
  description.sound == classify(sound)
    and is_neighbor(description.preceded_by, sound_before(words, index, at))
    and is_neighbor(description.followed_by, sound_after(words, index, at))
    and description.starts_word == (at == 0)
    and description.ends_word == (at + 1 == word.sounds().size)
}

// Each sound of each syllable is described with that syllable's stress and edges.
spec fn has_syllables(described: [Description], syllables: [Syllable]) -> Bool {
  every number, syllable in syllables {
    start = syllables[..number].sum(earlier => earlier.sounds.size)
    every at in 0..syllable.sounds.size {
      described.get(start + at) is some(description) and is_in_syllable(description, syllable, at)
    }
  }
}

spec fn is_neighbor(class: SoundClass, neighbor: Sound?) -> Bool {
  if neighbor is some(sound) { class == classify(sound) } else { class == edge }
}

spec fn sound_before(words: [Word], index: Int, at: Int) -> Sound? {
  if at > 0 { return words.get(index)?.sounds().get(at - 1) }
  previous = try words.get(index - 1)
  if previous.is_linked_to_next { previous.sounds().last() } else { none }
}

spec fn sound_after(words: [Word], index: Int, at: Int) -> Sound? {
  word = try words.get(index)
  if at + 1 < word.sounds().size { return word.sounds().get(at + 1) }
  if word.is_linked_to_next { words.get(index + 1)?.sounds().first() } else { none }
}

spec fn is_in_syllable(description: Description, syllable: Syllable, at: Int) -> Bool {
  description.stress == syllable.stress
    and description.is_stressed == (syllable.stress is :primary | :secondary)
    and description.starts_syllable == (at == 0)
    and description.ends_syllable == (at + 1 == syllable.sounds.size)
}

fn before_word(words: [Word], index: Int) -> SoundClass {
  claim is_neighbor(result, sound_before(words, index, 0))

  if index == 0 or not words[index - 1].is_linked_to_next { return edge }
  classify(words[index - 1].syllables.last()?.sounds.last() else panic("a word has a sound"))
}

fn after_word(words: [Word], index: Int) -> SoundClass {
  require 0 <= index < words.size
  claim is_neighbor(result, sound_after(words, index, words[index].sounds().size - 1))

  if not words[index].is_linked_to_next { return edge }
  syllables = words[index + 1].syllables
  first = syllables[0].sounds[0]

  // So the word's sounds begin with those of its first syllable.
  prove syllables == syllables[..1] + syllables[1..]
  classify(first)
}

// A glide such as the ɪ̯ of aɪ̯ belongs to the nucleus. A word with no vowel is all onset.
fn syllable_part(sounds: [Sound], at: Int) -> SyllablePart {
  if sounds[at].is_vowel() or sounds[at].is_syllabic() { return :nucleus }
  if sounds[..at].any(sound => sound.is_syllabic()) { :coda } else { :onset }
}
