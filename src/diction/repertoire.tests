fn on_day(day: Int) -> Moment { Moment.epoch() + 24h * day }

fn with_performances(programs: [(Int, Str)]) -> Repertoire {
  var repertoire = Repertoire { pieces: ["a", "b", "c", "d"] }
  for number, (day, pieces) in programs {
    program = pieces.words().map(piece => "{piece}")
    repertoire.schedule(Performance {
      id: "{number}",
      title: "Recital",
      starts_at: on_day(day),
      program,
    })
  }

  repertoire
}

fn Repertoire.order_on(self, day: Int) -> Text {
  @practice_order(on_day(day)).map(assignment => assignment.piece).join(" ")
}

test "pieces are ordered by their next performance, and then by its program" {
  repertoire = with_performances([(900_000, "b c"), (10, "d c")])
  expect repertoire.order_on(each(0, 10)) == "d c b a"
  expect repertoire.order_on(11) == "b c a d"
  expect repertoire.order_on(900_001) == "a b c d"
  expect Repertoire {}.order_on(0) == ""
}

test "two performances at the same time aren't mixed" {
  expect with_performances([(5, "d b"), (5, "c a b")]).order_on(0) == "d b c a"
}

test "a program's pieces are always in the repertoire" {
  var repertoire = with_performances([(5, "e a")])
  expect repertoire.order_on(0) == "e a b c d"
  repertoire.drop_piece("e")
  expect repertoire.order_on(0) == "a b c d" and repertoire.performances[0].program == ["a"]
}
