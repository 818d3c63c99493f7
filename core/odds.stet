// How often to pick each of one side's groups.

import bitset { BitSet }
import random
import ./balance { Weight }
import ./formula { are_apart }
import ./probability { Probability, is_distribution, normalize }

// `probabilities` has one for each group. `favored` has the few that aren't zero, so that most
// draws don't go through the whole list.
pub type Odds { pub readonly probabilities: List<Probability>, favored: List<Candidate> }
  claim is_distribution(@probabilities)

// A group's position, and its chance relative to the other candidates'.
pub data Candidate { group: Size, weight: Int } where weight > 0

pub fn Odds.new(group_count: Size, weights: [Weight]) -> Odds {
  claim result.probabilities.size == group_count

  var amounts = List.filled(group_count, 0.0), favored = List<Candidate>()
  for weight in weights { amounts[weight.group] += weight.amount }
  probabilities = normalize(amounts)
  for group, probability in probabilities {
    if probability > 0 { favored.push(Candidate { group, weight: probability.units }) }
  }

  Odds { probabilities, favored }
}

// Returns the groups that a draw chooses from. The favored groups that are up keep their
// proportions. If none of them is up, all the groups that are up are equally likely.
pub fn Odds.candidates(self, groups: [BitSet], down: BitSet) -> List<Candidate> {
  claim every each in result {
    each.group < groups.size and are_apart(groups[each.group], down)
  }

  claim if result.is_empty() {
    every group in groups { group.has_any(down) }
  }

  var live = List<Candidate>()
  for each in @favored {
    if not groups[each.group].has_any(down) { live.push(each) }
  }

  if not live.is_empty() { return live }
  for at, group in groups {
    if not group.has_any(down) { live.push(Candidate { group: at, weight: 1 }) }
  }

  live
}

pub fn pick(candidates: [Candidate], edit rng: random.Rng) -> Candidate {
  require not candidates.is_empty()
  claim candidates.has(result)

  var ticket = rng.below(candidates.sum(each => each.weight))
  for each in candidates {
    if ticket < each.weight { return each }
    ticket -= each.weight
  }

  panic("the ticket is below the sum of the weights")
}
