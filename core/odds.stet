// How often to pick each of one side's groups.

import ./balance { Weight }
import ./lottery { Candidate }
import ./probability { Probability, is_distribution, normalize }

// Only the few groups whose probability isn't zero are kept, so the size doesn't grow with the
// list, and most draws don't go through it. Each one's weight is its probability's units.
pub type Odds { pub readonly group_count: Size, pub readonly favored: List<Candidate> }
  claim every each in @favored { each.group < @group_count }
  claim @favored.sum(each => each.weight) == Probability(1).units

// A group's probability, in units. Both the draws and the listed probabilities are held to this.
pub spec fn Odds.units_of(self, group: Int) -> Int { weight_of(@favored, group) }

pub spec fn weight_of(candidates: [Candidate], group: Int) -> Int {
  candidates.sum(each => if each.group == group { each.weight } else { 0 })
}

pub fn Odds.new(group_count: Size, weights: [Weight]) -> Odds {
  claim result.group_count == group_count

  var amounts = List.filled(group_count, 0.0), favored = List<Candidate>()
  for weight in weights { amounts[weight.group] += weight.amount }
  probabilities = normalize(amounts)
  for group, probability in probabilities {
    invariant favored.sum(each => each.weight) == probabilities[..group].sum(each => each.units)

    if probability > 0 { favored.push(Candidate { group, weight: probability.units }) }
  }

  Odds { group_count, favored }
}

// Returns a probability for each group.
pub fn Odds.probabilities(self) -> List<Probability> {
  claim result.size == @group_count and is_distribution(result)
  claim every group, probability in result { probability.units == @units_of(group) }

  var probabilities = List.filled(@group_count, Probability(0))
  for done, each in @favored {
    invariant probabilities.sum(p => p.units) == @favored[..done].sum(added => added.weight)
    invariant every group, probability in probabilities {
      probability >= 0 and probability.units == weight_of(@favored[..done], group)
    }

    probabilities[each.group] += Probability.units(each.weight)
  }

  probabilities
}
