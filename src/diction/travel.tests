import ./lyrics { Line }
import ./reach { Marks }

// A line with as many words as fit in 300 characters.
const longest = "a ".repeat(150)

fn sample(language: lyrics.Language) -> Lyrics {
  Lyrics { language, lines: [Line(longest, longest)] }
}

fn note_on_first_sound() -> TravelingNote {
  marks = Marks { examples: sample("it").places("source", 1)[..1], exceptions: [] }
  :found(found) = reach.find(marks) else panic("one mark can't clash")
  TravelingNote { id: "bright", text: "Keep it bright", reach: Frozen.of(found) }
}

test "a note reaches every word of the longest line, in order" {
  noted = noted_places(sample("it"), "aria", 1, [note_on_first_sound()])
  expect noted == List.filled_by(150, index => NotedPlace {
    spot: Spot { piece: "aria", line: 1, word: index + 1, sound: 1 },
    word: "a",
    symbol: "a",
    notes: ["bright"],
  })
}

test "a note doesn't reach a language whose tag only begins the same" {
  expect noted_places(sample(each("ita", "it-ch")), "aria", 1, [note_on_first_sound()]).is_empty()
}
