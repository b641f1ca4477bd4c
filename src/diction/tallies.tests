import random

// A few bits from all over the word, so that sets often contain each other.
const bits: List<Int> = [0, 1, 2, 7, 24, 25, 31, 32, 60, 63]

fn random_bits(edit rng: random.Rng) -> List<Int> { bits.filter(_ => rng.below(2) == 0) }

fn fields_of(chosen: [Int]) -> Fields { chosen.sum(bit => Fields(1) << bit) }

test "each total is what comparing every tally gives" (seed: Int, tally_count: u8, set_count: u8) {
  var rng = random.new(seed)
  counted = List.filled_by(tally_count, _ => (random_bits(edit rng), 1 + rng.below(9)))
  sets = List.filled_by(set_count, _ => random_bits(edit rng))
  tallies = counted.map(((chosen, count)) => Tally { fields: fields_of(chosen), count })
  expect totals(tallies, sets.map(fields_of)) == Map.of(sets, set => {
    within = counted.filter(((chosen, _)) => chosen.all(bit => set.has(bit)))
    (fields_of(set), within.sum(((_, count)) => count))
  })
}

// Comparing each of these with each would take four billion steps.
test "every set of 16 fields is counted at once" {
  sets = List.filled_by(1 << 16, index => Fields(index))
  found = totals(sets.map(fields => Tally { fields, count: 1 }), sets)
  expect sets.all(set => found[set] == 1 << set.count_ones())
}
