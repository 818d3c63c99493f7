// How often to pick each of one side's groups.

import bitset { BitSet }
import random
import ./balance { Weight }
import ./formula { are_apart }
import ./probability { Probability, is_distribution, normalize }

// `probabilities` has one for each group. `favored` has the few that aren't zero, so that most
// draws don't go through the whole list.
pub type Odds { pub readonly probabilities: List<Probability>, favored: List<Candidate> }
  claim is_distribution(@probabilities)

// A group's position, and its chance relative to the other candidates'.
pub data Candidate { group: Size, weight: Int } where weight > 0

pub fn Odds.new(group_count: Size, weights: [Weight]) -> Odds {
  claim result.probabilities.size == group_count

  var amounts = List.filled(group_count, 0.0), favored = List<Candidate>()
  for weight in weights { amounts[weight.group] += weight.amount }
  probabilities = normalize(amounts)
  for group, probability in probabilities {
    if probability > 0 { favored.push(Candidate { group, weight: probability.units }) }
  }

  Odds { probabilities, favored }
}

// Returns the groups that a draw chooses from. The favored groups that are up keep their
// proportions. If none of them is up, all the groups that are up are equally likely.
pub fn Odds.candidates(self, groups: [BitSet], down: BitSet) -> List<Candidate> {
  claim every each in result {
    each.group < groups.size and are_apart(groups[each.group], down)
  }

  claim if result.is_empty() {
    every group in groups { group.has_any(down) }
  }

  var live = List<Candidate>()
  for each in @favored {
    if not groups[each.group].has_any(down) { live.push(each) }
  }

  if not live.is_empty() { return live }
  for at, group in groups {
    if not group.has_any(down) { live.push(Candidate { group: at, weight: 1 }) }
  }

  live
}

// Returns the position of one of the candidates, by its weight, or none if every group is down.
pub fn Odds.draw(self, groups: [BitSet], down: BitSet, edit rng: random.Rng) -> Size? {
  claim if result is some(at) { at < groups.size and are_apart(groups[at], down) }
  claim if result is none {
    every group in groups { group.has_any(down) }
  }

  // Guessing gives each group that's up the same chance too, and is far quicker than listing them,
  // unless very few are up.
  if @favored.all(each => groups[each.group].has_any(down)) {
    for _ in 0..groups.size / 16 {
      at = Size(rng.below(groups.size))
      if not groups[at].has_any(down) { return at }
    }
  }

  candidates = @candidates(groups, down)
  if candidates.is_empty() { none } else { pick(candidates, edit rng).group }
}

fn pick(candidates: [Candidate], edit rng: random.Rng) -> Candidate {
  require not candidates.is_empty()
  claim candidates.has(result)

  var ticket = rng.below(candidates.sum(each => each.weight))
  for each in candidates {
    if ticket < each.weight { return each }
    ticket -= each.weight
  }

  panic("the ticket is below the sum of the weights")
}
