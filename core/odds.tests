test "only the groups in use are kept, however long the list is" {
  odds = Odds(10_000, [Weight { group: 9000, amount: 3.0 }, Weight { group: 7, amount: 1.0 }])
  expect odds.favored.map(each => each.group) == [7, 9000]
  probabilities = odds.probabilities()
  expect probabilities.size == 10_000 and probabilities.count(each => each == 0) == 9998
  expect probabilities[7] == 0.25 and probabilities[9000] == 0.75
}
