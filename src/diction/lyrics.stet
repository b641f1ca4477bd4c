// A piece's lyrics, and the places in them where a note can appear.
import bytes { Bytes }
import json { Json }
import unicode
import ./descriptions { Description }
import ./ipa
import ./surroundings

// A tag such as "de" or "la-va". It has to be in lower case, so that it has one spelling.
pub type Language = Text where is_language_tag(it), "must be a lower-case tag, such as de or la-va"

fn is_language_tag(tag: Str) -> Bool {
  (primary, _) = tag.cut('-')
  tag.size <= 35
    and 2 <= primary.size <= 3
    and primary.bytes.all(byte => byte is 'a'..='z')
    and tag.bytes.all(byte => byte is 'a'..='z' | '0'..='9' | '-')
    and not tag.contains("--")
    and not tag.ends_with("-")
}

// Lines, words and sounds are counted from 1, as singers count them.
pub type Ordinal = Int where it >= 1
pub data Spot is Json { piece: Text, line: Ordinal, word: Ordinal, sound: Ordinal }

// A spot, with what is sung there.
pub data Place { spot: Spot, language: Text, word: Text, description: Description }

// A line is kept as the coach typed it, which takes much less room than its sounds do.
pub type Line { pub readonly text: Text, pub readonly ipa: Text }
pub Line is Bytes

pub data WordCountsDiffer { written: Int, transcribed: Int }

pub fn Line.new(text: Str, transcription: Str) -> Line {
  words = ipa.parse(transcription)
  ipa.check_ties(words)
  ipa.check_syllables(words)
  (written, transcribed) = (written_words(text).size, words.size)
  if written != transcribed { fail WordCountsDiffer { written, transcribed } }
  Line { text, ipa: transcription }
}

// Punctuation isn't part of a word, and isn't a word when it stands alone, as it does in French.
fn written_words(text: Str) -> List<Str> {
  unicode.words(text)
    .map(word => unicode.trim_where(word, unicode.is_punctuation_or_symbol))
    .filter(word => not word.is_empty())
}

fn Line.words(self) -> List<ipa.Word> {
  ipa.parse(@ipa) catch _ { panic("a line was checked when it was made") }
}

pub fn Line.sound_count(self) -> Int {
  @words().sum(word => word.syllables.sum(syllable => syllable.sounds.size))
}

pub data Lyrics { language: Language, lines: List<Line> }

// Returns a place for each sound of a line, in the order that they're sung.
pub fn Lyrics.places(self, piece: Str, line: Ordinal) -> List<Place> {
  require line <= @lines.size
  claim every place in result {
    place.language == @language and place.spot.piece == piece and place.spot.line == line
  }

  // Every sound of the line's IPA has a place, which has that sound's description.
  spec sung = @lines[line - 1].words()
  claim every word in 0..sung.size {
    every sound, description in surroundings.describe_word(sung, word) {
      any place in result {
        place.spot.word == word + 1
          and place.spot.sound == sound + 1
          and place.description == description
      }
    }
  }

  // There are no other places.
  claim every place in result {
    place.spot.word <= sung.size
      and surroundings.describe_word(sung, place.spot.word - 1).get(place.spot.sound - 1)
        == place.description
  }

  // They're in the order that they're sung, so no spot comes twice.
  claim every later in 0..result.size {
    every earlier in 0..later { is_sung_before(result[earlier].spot, result[later].spot) }
  }

  words = @lines[line - 1].words()
  written = written_words(@lines[line - 1].text)
  var places = List<Place>()
  for word_index in 0..words.size {
    word = written[word_index]
    for sound_index, description in take surroundings.describe_word(words, word_index) {
      spot = Spot { piece, line, word: word_index + 1, sound: sound_index + 1 }
      places.push(Place { spot, language: @language, word, description })
    }
  }

  places
}

spec fn is_sung_before(first: Spot, second: Spot) -> Bool {
  first.word < second.word or (first.word == second.word and first.sound < second.sound)
}

pub fn Lyrics.place_at(self, spot: Spot) -> Place? {
  claim if result is some(place) { place.spot == spot and place.language == @language }
  claim if result is some(place) { @places(spot.piece, spot.line).has(place) }
  claim if result is none and spot.line <= @lines.size {
    every place in @places(spot.piece, spot.line) { place.spot != spot }
  }

  if spot.line > @lines.size { return none }
  @places(spot.piece, spot.line).first_where(place => place.spot == spot)
}
