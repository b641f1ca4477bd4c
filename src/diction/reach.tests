import ./lyrics { Language, Line, Lyrics }

// The last sound of a one-word piece, whose id is its transcription.
fn ending(transcription: Str, language: Language = "de") -> Place {
  places = Lyrics { language, lines: [Line("word", transcription)] }.places(transcription, 1)
  places[places.size - 1]
}

fn outcome(examples: [Str], exceptions: [Str]) -> Outcome {
  find(Marks {
    examples: examples.map(word => ending(word)),
    exceptions: exceptions.map(word => ending(word)),
  })
}

test "a note on ich reaches dich, in German alone" {
  :found(reach) = outcome(["ʔɪç"], ["pɛç"]) else panic("these marks agree")
  expect reach.includes(ending(each("ʔɪç", "dɪç")))
  expect not reach.includes(ending(each("pɛç", "dʊʁç", "ʔax")))
  expect not reach.includes(ending("dɪç", "nl"))
}

test "a mark in another language is named" {
  (german, dutch) = (ending("ʔɪç"), ending("ʔax", "nl"))
  expect find(Marks { examples: [german, dutch], exceptions: [] }) == :other_language(dutch)
  expect find(Marks { examples: [german], exceptions: [dutch] }) == :other_language(dutch)
}

test "a clash names only the examples that cause it" {
  expect outcome(["toːt", "loːp", "ʁoːt"], ["loːs", "t͡soːk", "ɡʁoːp"]) == :clashes([
    Clash { exception: ending("t͡soːk"), examples: [ending("toːt"), ending("loːp")] },
    Clash { exception: ending("ɡʁoːp"), examples: [ending("loːp")] },
  ])
}

test "a spot that is marked both ways clashes with itself" {
  expect outcome(["ʔɪç"], ["ʔɪç"])
    == :clashes([Clash { exception: ending("ʔɪç"), examples: [ending("ʔɪç")] }])
}

const words: List<Text> = ["toːt", "loːp", "t͡soːk", "loːs", "liːt", "ˈdiːp", "ʔɪç", "pɛç", "daː"]
type Pick = Int where 0 <= it < 9
type Picks = List<Pick> where it.size <= 6

test "no example in a clash could be left out of it" (first: Pick, more: Picks, against: Picks) {
  examples = ([first] + more).map(pick => ending(words[pick]))
  marks = Marks { examples, exceptions: against.map(pick => ending(words[pick])) }
  :clashes(clashes) = find(marks) else return
  for clash in clashes {
    for at in 0..clash.examples.size {
      others = described(clash.examples[..at] + clash.examples[at + 1..])
      expect others.is_empty() or not narrowest(others).fits(clash.exception.description)
    }
  }
}
