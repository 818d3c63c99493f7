// One side's listed groups, and how a draw or a redraw chooses among them.

import bitset { BitSet }
import random
import ../quorum { Rule }
import ./balance { Demand }
import ./capacities { Capacities }
import ./formula { Formula, are_apart }
import ./lottery { Candidate, pick, total_weight }
import ./odds { Odds, weight_of }

// A draw makes at most one guess for this many listed groups. A guess takes random numbers and
// jumps to its group, so it costs several times as much as passing one in order. With this few,
// guesses that all fail take less time than going through the list. A shorter list gets none.
const groups_per_guess = 16

// A replica's cost is its load if all of this side's requests went to it.
pub data Menu {
  rule: Rule,
  formula: Formula,
  groups: List<BitSet>,
  capacities: Capacities,
  costs: List<F64>,
}

// The groups that may be picked. A draw is offered all that avoid the replicas that are down. A
// redraw is offered the groups at some positions, and keeps some members, which aren't asked again.
pub type Offer = avoiding(read BitSet) | among(read BitSet, read BitSet)

pub spec fn Menu.is_on_offer(self, offer: Offer, at: Int) -> Bool {
  0 <= at < @groups.size and match offer {
    :avoiding(down) => are_apart(@groups[at], down)
    :among(positions, _) => positions.has(at)
  }
}

fn Menu.offers(self, offer: Offer, at: Size) -> Bool {
  match offer {
    :avoiding(down) => not @groups[at].has_any(down)
    :among(positions, _) => positions.has(at)
  }
}

// Returns the groups that a pick chooses from, with their weights. The favored groups on offer keep
// their proportions. If there are none, every group on offer is a candidate.
fn Menu.candidates(self, odds: Odds, offer: Offer) -> List<Candidate> {
  require odds.group_count == @groups.size
  claim every each in result { @is_on_offer(offer, each.group) }
  claim if result.is_empty() {
    every at in 0..@groups.size { not @is_on_offer(offer, at) }
  }

  claim if any each in odds.favored { @is_on_offer(offer, each.group) } {
    every at in 0..@groups.size {
      weight_of(result, at) == if @is_on_offer(offer, at) { odds.units_of(at) } else { 0 }
    }
  }

  var favored = List<Candidate>()
  for done, each in odds.favored {
    invariant every at in 0..@groups.size {
      weight_of(favored, at)
        == if @is_on_offer(offer, at) { weight_of(odds.favored[..done], at) } else { 0 }
    }

    if @offers(offer, each.group) { favored.push(each) }
  }

  if not favored.is_empty() { return favored }
  match offer {
    :avoiding(down) => @fallbacks_avoiding(down)
    :among(positions, kept) => positions.list().map(at => @fallback(at, kept))
  }
}

// This may go through millions of groups, and the loop is quicker in a function of its own.
fn Menu.fallbacks_avoiding(self, down: BitSet) -> List<Candidate> {
  var found = List<Candidate>()
  for at, group in @groups {
    if not group.has_any(down) { found.push(@fallback(at)) }
  }

  found
}

// When every group on offer has a probability of zero, each goes by the capacity of its slowest
// member that has yet to be asked.
fn Menu.fallback(self, at: Size, kept: BitSet = BitSet.new()) -> Candidate {
  Candidate { group: at, weight: @capacities.slowest(@groups[at], ignored: kept) }
}

// Returns the position of one of the candidates, by its weight, or none if nothing is on offer.
pub fn Menu.draw(self, odds: Odds, offer: Offer, edit rng: random.Rng) -> Size? {
  require odds.group_count == @groups.size
  claim if result is some(at) { @is_on_offer(offer, at) }
  claim if result is none {
    every at in 0..@groups.size { not @is_on_offer(offer, at) }
  }

  // A group that tuning left out is only drawn when none of the others is on offer.
  claim if result is some(at) and odds.units_of(at) == 0 {
    every other in 0..@groups.size { odds.units_of(other) == 0 or not @is_on_offer(offer, other) }
  }

  if @guess(odds, offer, edit rng) is some(at) { return at }
  candidates = @candidates(odds, offer)
  if candidates.is_empty() { none } else { pick(candidates, edit rng).group }
}

// A shortcut for a draw when every favored group is down, which saves listing all the others. It
// guesses a group, and keeps it in proportion to its weight, so each has the same chance as it has
// among the candidates. Returns none if it doesn't apply or no guess is kept, which is likely if
// very few groups are up, or a few are far faster than the rest.
fn Menu.guess(self, odds: Odds, offer: Offer, edit rng: random.Rng) -> Size? {
  :avoiding(down) = offer else return none
  guesses = @groups.size / groups_per_guess
  if guesses == 0 or odds.favored.any(each => @offers(offer, each.group)) { return none }

  ceiling = @capacities.ceiling(@formula, down)
  for _ in 0..guesses {
    at = Size(rng.below(@groups.size))
    if @offers(offer, at) and rng.below(ceiling) < @fallback(at).weight { return at }
  }

  none
}

// Returns each replica's chance of being in a draw. Some group has to be up.
pub fn Menu.chances(self, odds: Odds, down: BitSet) -> List<F64> {
  candidates = @candidates(odds, :avoiding(down))
  var weights = List.filled(@costs.size, i128(0))
  for candidate in candidates {
    for member in @groups[candidate.group].iter() { weights[member] += candidate.weight }
  }

  total = total_weight(candidates)
  weights.map(weight => F64(weight) / F64(total))
}

pub fn Menu.demand(self, take down: BitSet) -> Demand {
  Demand { groups: @groups, costs: @costs, excluded: down }
}
