import ../tests/counts { count_draws }

// Each group is one of 32 replicas, and only the first is favored. With 32 groups a draw makes two
// guesses, so both guessing and listing have their turn.
fn draw_one_of_32(capacities: Capacities, down: BitSet, edit rng: random.Rng) -> Size? {
  groups = List.filled_by(32, at => BitSet.of([at]))
  formula: Formula = :threshold(1, List.filled_by(32, at => :member(at)))
  Odds(32, [Weight { group: 0, amount: 1.0 }]).draw(groups, formula, capacities, down, edit rng)
}

test "when the favored groups are down, the others that are up are equally likely if equally fast" {
  capacities = Capacities(List.filled(32, each(1, Int.max_value())))
  down = BitSet.new().complement(24)
  var rng = random.new(1)
  counts = count_draws(8000, () => draw_one_of_32(capacities, down, edit rng) else -1)
  expect counts.size == 8 and counts.all((at, count) => at >= 24 and 850 < count < 1150)
  expect draw_one_of_32(capacities, BitSet.new().complement(32), edit rng) is none
}

// The groups that are up have weights of 1, 2, 3 and 4, in sevens. Those that are down have 5.
test "guessed and listed draws both go by capacity" {
  unit = each(1, Int.max_value() / 5)
  capacities = Capacities(List.filled_by(32, at => unit * if at < 4 { 5 } else { 1 + at % 4 }))
  down = BitSet.new().complement(4)
  var rng = random.new(1)
  counts = count_draws(10_000, () => (draw_one_of_32(capacities, down, edit rng) else -1) % 4)
  expect counts.size == 4
  expect List.filled_by(4, at => ((counts.get(at) else 0) + 125) / 250) == [4, 8, 12, 16]
}

test "only the groups in use are kept, however long the list is" {
  odds = Odds(10_000, [Weight { group: 9000, amount: 3.0 }, Weight { group: 7, amount: 1.0 }])
  expect odds.favored.map(each => each.group) == [7, 9000]
  probabilities = odds.probabilities()
  expect probabilities.size == 10_000 and probabilities.count(each => each == 0) == 9998
  expect probabilities[7] == 0.25 and probabilities[9000] == 0.75
}

// Returns how many of 10,000 draws each of five groups gets, to the nearest thousand.
fn tenths_among(positions: [Size]) -> List<Int> {
  odds = Odds(5, [
    Weight { group: 0, amount: 5.0 },
    Weight { group: 2, amount: 4.0 },
    Weight { group: 3, amount: 1.0 },
  ])

  var rng = random.new(1)
  counts = count_draws(10_000, () => odds.draw_among(positions, at => at, edit rng))
  List.filled_by(5, at => ((counts.get(at) else 0) + 500) / 1000)
}

test "a draw among some groups keeps their proportions, or goes by weight if all have zero" {
  expect tenths_among([1, 2, 3]) == [0, 0, 8, 2, 0]
  expect tenths_among([1, 4]) == [0, 2, 0, 0, 8]
}
