// Rules that only count votes. Both the tests and the scripts use this.

import quorum { Replica, Rule, Setup }
import random

// Returns a part for each vote. The first weight is n0's, the second is n1's, and so on.
pub fn ballots(weights: [Int]) -> List<Rule> {
  var parts = List<Rule>()
  for at, weight in weights { parts += List.filled(weight, Rule.replica("n{at}")) }
  parts
}

pub fn shuffled_ballots(weights: [Int], edit rng: random.Rng) -> List<Rule> {
  var parts = ballots(weights)
  rng.shuffle(edit parts)
  parts
}

// Each replica serves 1,000, and 0.9 of the requests are reads.
pub fn voting_setup(count: Size, take reads: Rule, take writes: Rule) -> Setup {
  replicas = List.filled_by(count, i => Replica { name: "n{i}", capacity: 1000 })
  Setup { replicas, reads, writes, read_share: 0.9 }
}
