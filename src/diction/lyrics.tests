import ./chart

fn sample() -> Lyrics {
  lines: List<Line> = [Line("Ah !", "a"), Line("« Les amis, » l'été", "lez‿a.mi le.te")]
  Lyrics { language: "fr", lines }
}

test "each sound of a line is a place in its written word" {
  places = sample().places("p", 2)
  expect places.map(place => "{place.word} {place.spot.word}.{place.spot.sound}").join(", ")
    == "Les 1.1, Les 1.2, Les 1.3, amis 2.1, amis 2.2, amis 2.3, "
      + "l'été 3.1, l'été 3.2, l'été 3.3, l'été 3.4"
  expect sample().lines[1].sound_count() == 10
}

test "the longest line has a place for each of its words" {
  longest = "a ".repeat(150)
  places = Lyrics { language: "it", lines: [Line(longest, longest)] }.places("p", 1)
  expect places.map(place => Int(place.spot.word)) == List.filled_by(150, index => index + 1)
}

test "a spot is found only if the lyrics have it" {
  spot = Spot { piece: "p", line: 2, word: 2, sound: 3 }
  expect sample().place_at(spot)?.description.sound.symbol == "i"
  outside = each(Spot { ..spot, line: 3 }, Spot { ..spot, word: 4 }, Spot { ..spot, sound: 4 })
  expect sample().place_at(outside) is none
}

test "a line needs a transcription for each word" {
  expect Line("Ich liebe", "ʔɪç") fails WordCountsDiffer { written: 2, transcribed: 1 }
  expect Line("…", "ʔɪç") fails WordCountsDiffer { written: 0, transcribed: 1 }
}

// Every kind of sound, with its part in a syllable. V is an untied vowel, P is any other peak, and
// a dash isn't a peak.
const sound_kinds: List<(Text, Text)> = [
  ("a", "V"),
  ("ɔ̃ː", "V"),
  ("a͡ɪ", "P"),
  ("a͡ɪ̯", "P"),
  ("n̩", "P"),
  ("ŋ̍", "P"),
  ("ʊ̯", "-"),
  ("y̑", "-"),
  ("t", "-"),
  ("t͡s", "-"),
]

test "a new syllable has one peak at most, or else just untied vowels side by side" {
  (before, after) = each(("", ""), ("ta.", "ˈta"), ("ta‿", " ta"))
  text = if after.contains(" ") { "one two three" } else { "one" }
  for size in 1..=4 {
    for number in 0..sound_kinds.size.pow(size) {
      sounds = List.filled_by(size, at => {
        sound_kinds[number / sound_kinds.size.pow(at) % sound_kinds.size]
      })

      typed = before + sounds.map(sound => sound.0).join("") + after
      shape = sounds.map(sound => sound.1).join("")
      if shape.trim_chars("-") == "P" or shape.trim_chars("-").trim_chars("V").is_empty() {
        expect Line(text, typed).ipa == typed
      } else {
        expect Line(text, typed) fails ipa.Invalid(:undivided_syllables)
      }
    }
  }
}

test "a tie is refused just if it would hide its syllable's only vowel" {
  letters = List
    .filled_by(0x2d00, code => Char.of(u32(code)))
    .filter_map(char => char)
    .filter(char => chart.letter(char) is not none)
  mark = each("", "\u{32f}", "ː")
  for first in letters {
    for second in letters {
      typed = "ta ˈta.s{first}{mark}\u{361}{second}ʁ"
      stored = Lyrics { language: "fr", lines: [stored_line("one two", typed)] }
      has_coda = stored.places("p", 1).last()?.description.syllable_part == :coda
      has_vowel = [first, second].any(char => chart.letter(char) is some(:vowel(_, _)))
      expect is_accepted("one two", typed) == (has_coda or not has_vowel)
    }
  }
}

fn is_accepted(text: Str, transcription: Str) -> Bool {
  _ = Line(text, transcription) catch _ { return false }
  true
}

test "a language is a lower-case tag" {
  expect is_language_tag(each("de", "nap", "la-va", "es-419"))
  expect not is_language_tag(each("", "DE", "german", "de-", "de--at", "de-AT", "de ", "12"))
}

// A stored line is parsed whenever it's read, and panics if that fails. So to refuse more than
// today, test for it in `Line.new`, and leave `ipa.parse` able to read what was stored.
test "a stored line can be read, even if its syllables are doubtful" {
  stored = Line { text: "word", ipa: each("ˈfraʊ̯ən", "ˈzeːn̩", "atɪ̯", "ˈmiːo", "l'a.mur") }
  expect stored.sound_count() >= 3
}

// A line as an earlier release may have stored it, without today's checks.
pub fn stored_line(text: Str, transcription: Str) -> Line { Line { text, ipa: transcription } }
