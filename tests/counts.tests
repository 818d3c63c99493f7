// Counts how often each outcome of a draw or a redraw comes.

import quorum { Problem }

pub fn count_draws<T: Key + Owned + Copy>(
  draws: Int,
  next: fn() -> T fails Problem,
) -> Map<T, Int> {
  var counts = Map<T, Int>()
  for _ in 0..draws { counts.increment(next()) }
  counts
}

// Returns how many of the counted groups have this member.
pub fn count_with(name: Text, counts: Map<List<Text>, Int>) -> Int {
  counts.map((group, count) => if group.has(name) { count } else { 0 }).sum()
}

// Checks each group against a model's chance. The margin is over six standard deviations.
pub fn expect_chances(chances: Map<List<Text>, F64>, next: fn() -> List<Text> fails Problem) {
  if chances.is_empty() { return }
  counts = count_draws(1000, next)
  for group, chance in chances {
    expect (F64(counts.get(group) else 0) / 1000.0 - chance).abs() < 0.1
  }
}

// Checks that just these groups come, each within five standard deviations of its odds. A group is
// given as its members' names, joined.
pub fn expect_odds(odds: [(Text, Int)], next: fn() -> List<Text> fails Problem) {
  counts = count_draws(20_000, () => next().join(""))
  expect counts.keys().sorted() == odds.map(((group, _)) => group)
  for (group, weight) in odds {
    chance = F64(weight) / F64(odds.sum(((_, other)) => other))
    deviation = (20_000.0 * chance * (1.0 - chance)).sqrt()
    expect (F64(try counts.get(group)) - 20_000.0 * chance).abs() <= 5.0 * deviation
  }
}
