// How often to pick each of one side's groups.

import bitset { BitSet }
import random
import ./balance { Weight }
import ./capacities { Capacities }
import ./formula { Formula, are_apart }
import ./lottery { Candidate, pick }
import ./probability { Probability, is_distribution, normalize }

// Only the few groups whose probability isn't zero are kept, so the size doesn't grow with the
// list, and most draws don't go through it. Each one's weight is its probability's units.
pub type Odds { pub readonly group_count: Size, favored: List<Candidate> }
  claim every each in @favored { each.group < @group_count }
  claim @favored.sum(each => each.weight) == Probability(1).units

// A group's probability, in units. Both the draws and the listed probabilities are held to this.
pub spec fn Odds.units_of(self, group: Int) -> Int { weight_of(@favored, group) }

spec fn weight_of(candidates: [Candidate], group: Int) -> Int {
  candidates.sum(each => if each.group == group { each.weight } else { 0 })
}

pub fn Odds.new(group_count: Size, weights: [Weight]) -> Odds {
  claim result.group_count == group_count

  var amounts = List.filled(group_count, 0.0), favored = List<Candidate>()
  for weight in weights { amounts[weight.group] += weight.amount }
  probabilities = normalize(amounts)
  for group, probability in probabilities {
    invariant favored.sum(each => each.weight) == probabilities[..group].sum(each => each.units)

    if probability > 0 { favored.push(Candidate { group, weight: probability.units }) }
  }

  Odds { group_count, favored }
}

// Returns a probability for each group.
pub fn Odds.probabilities(self) -> List<Probability> {
  claim result.size == @group_count and is_distribution(result)
  claim every group, probability in result { probability.units == @units_of(group) }

  var probabilities = List.filled(@group_count, Probability(0))
  for done, each in @favored {
    invariant probabilities.sum(p => p.units) == @favored[..done].sum(added => added.weight)
    invariant every group, probability in probabilities {
      probability >= 0 and probability.units == weight_of(@favored[..done], group)
    }

    probabilities[each.group] += Probability.units(each.weight)
  }

  probabilities
}

// Returns the groups that a draw chooses from. The favored groups that are up keep their
// proportions. If none of them is up, each group that's up goes by its slowest member's capacity.
pub fn Odds.candidates(
  self,
  groups: [BitSet],
  capacities: Capacities,
  down: BitSet,
) -> List<Candidate> {
  require groups.size == @group_count
  claim every each in result {
    each.group < groups.size and are_apart(groups[each.group], down)
  }

  claim if result.is_empty() {
    every group in groups { group.has_any(down) }
  }

  claim if any each in @favored { not groups[each.group].has_any(down) } {
    every at, group in groups {
      weight_of(result, at) == if group.has_any(down) { 0 } else { @units_of(at) }
    }
  }

  var live = List<Candidate>()
  for done, each in @favored {
    invariant every at in 0..groups.size {
      weight_of(live, at)
        == if groups[at].has_any(down) { 0 } else { weight_of(@favored[..done], at) }
    }

    if not groups[each.group].has_any(down) { live.push(each) }
  }

  if not live.is_empty() { return live }
  for at, group in groups {
    if not group.has_any(down) {
      live.push(Candidate { group: at, weight: capacities.slowest(group) })
    }
  }

  live
}

// Returns the position of one of the candidates, by its weight, or none if every group is down.
// Each group meets the formula.
pub fn Odds.draw(
  self,
  groups: [BitSet],
  formula: Formula,
  capacities: Capacities,
  down: BitSet,
  edit rng: random.Rng,
) -> Size? {
  require groups.size == @group_count
  claim if result is some(at) { at < groups.size and are_apart(groups[at], down) }
  claim if result is none {
    every group in groups { group.has_any(down) }
  }

  // A group that tuning left out is only drawn when all the others are down.
  claim if result is some(at) and @units_of(at) == 0 {
    every other, group in groups { @units_of(other) == 0 or group.has_any(down) }
  }

  // Keeping a guess in proportion to its slowest member gives each group its chance too. That's far
  // quicker than listing them, unless very few are up, or a few are far faster than the rest.
  guesses = groups.size / 16
  if guesses > 0 and @favored.all(each => groups[each.group].has_any(down)) {
    ceiling = capacities.ceiling(formula, down)
    for _ in 0..guesses {
      at = Size(rng.below(groups.size))
      if not groups[at].has_any(down) and rng.below(ceiling) < capacities.slowest(groups[at]) {
        return at
      }
    }
  }

  candidates = @candidates(groups, capacities, down)
  if candidates.is_empty() { none } else { pick(candidates, edit rng).group }
}

// Returns one of these positions, which are all different. The favored groups among them keep their
// proportions. If there are none, each goes by its `weight`.
pub fn Odds.draw_among(
  self,
  positions: [Size],
  weight: pure fn(Size) -> Int,
  edit rng: random.Rng,
) -> Size {
  require not positions.is_empty()
  claim positions.has(result)

  allowed = BitSet.of(positions)
  favored = @favored.filter(each => allowed.has(each.group))
  if not favored.is_empty() { return pick(favored, edit rng).group }
  pick(positions.map(group => Candidate { group, weight: weight(group) }), edit rng).group
}
