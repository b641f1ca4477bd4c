test "each letter has one place on the chart" {
  by_articulation = articulations.flat_map(column => column.0.char_list())
  expect by_articulation.sorted() == manners.flat_map(row => row.0.char_list()).sorted()
  expect letters.size == by_articulation.size + vowels.sum(row => row.0.char_count())
}

test "each quality belongs to letters of the right kind" {
  expect voiceless.all(char => letter(char) is some(:consonant(_, _)))
  expect rounded.union(tense).all(char => letter(char) is some(:vowel(_, _)))
  expect rhotic.all(char => letter(char) is not none)
}
