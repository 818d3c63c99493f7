// With 32 groups a draw makes two guesses, so both guessing and listing have their turn.
test "when the favored groups are down, the others that are up are equally likely" {
  groups = List.filled_by(32, at => BitSet.of([at]))
  odds = Odds(32, [Weight { group: 0, amount: 1.0 }])
  down = BitSet.new().complement(24)
  var rng = random.new(1), counts = List.filled(32, 0)
  for _ in 0..8000 { counts[try odds.draw(groups, down, edit rng)] += 1 }
  expect counts[..24].sum() == 0 and counts[24..].all(count => 850 < count < 1150)
  expect odds.draw(groups, BitSet.new().complement(32), edit rng) is none
}
