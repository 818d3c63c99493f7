// Lists the minimal groups of a tally. It takes the replicas with the most votes first, so a group
// is minimal as soon as it has enough, and it never enters a branch that has no group.

import bitset { BitSet }
import ../quorum { Problem }
import ./formula { Formula }
import ./search { Budget }
import ./tally { Tally, Voter }

// `totals[at]` is the votes of the voters before that position.
pub type Ranking { pub readonly need: Int, pub readonly voters: List<Voter>, totals: List<Int> }

// Returns none if the formula does more than count votes.
pub fn Ranking.of(formula: Formula, width: Size) -> Ranking? {
  tally = try Tally.of(formula, width)
  voters = tally.voters.sorted_by(voter => (-voter.votes, voter.place))
  var totals: List<Int> = [0]
  for at, voter in voters { totals.push(totals[at] + voter.votes) }
  Ranking { need: tally.need, voters, totals }
}

pub fn Ranking.is_weighted(self) -> Bool { @voters.any(voter => voter.votes > 1) }

// Whether `room` of the voters from this position on can have `need` votes.
pub fn Ranking.can_finish(self, at: Size, need: Int, room: Size) -> Bool {
  @totals[min(at + room, @voters.size)] - @totals[at] >= need
}

// Fails if listing the groups would take too many steps. It keeps none of them, so a refusal takes
// little memory, however many replicas each group has.
pub fn Ranking.check_steps(self, max_size: Size?, max_steps: Size) fails Problem {
  var budget = Budget(max_steps)
  @spend_on(0, @need, max_size else @voters.size, edit budget)
}

// Follows the branches that `collect` would. As in the general listing, each choice is a step and
// each group is two, so a rule with one vote for each replica has the same limit in both.
fn Ranking.spend_on(self, at: Size, need: Int, room: Size, edit budget: Budget) fails Problem {
  claim terminates
  decreases @voters.size - at

  if not @can_finish(at, need, room) { return }
  budget.spend()
  if need <= 0 { return budget.spend() }

  // allow(deep-input): it goes one call deep for each replica of the caller's own rule.
  @spend_on(at + 1, need - @voters[at].votes, room - 1, edit budget)
  @spend_on(at + 1, need, room, edit budget)
}

pub fn Ranking.minimal_groups(self, max_size: Size?, max_steps: Size) -> List<BitSet>
    fails Problem {
  @check_steps(max_size, max_steps)
  var groups = List<BitSet>()
  @collect(BitSet.new(), 0, @need, max_size else @voters.size, edit groups)
  groups
}

// Records each way to add `need` votes to `taken`, with at most `room` of the voters from `at` on.
fn Ranking.collect(
  self,
  taken: BitSet,
  at: Size,
  need: Int,
  room: Size,
  edit groups: List<BitSet>,
) {
  claim terminates
  decreases @voters.size - at

  if not @can_finish(at, need, room) { return }
  if need <= 0 { return groups.push(copy taken) }
  var more = copy taken
  more.add(@voters[at].number)

  // allow(deep-input): it goes one call deep for each replica of the caller's own rule.
  @collect(more, at + 1, need - @voters[at].votes, room - 1, edit groups)
  @collect(taken, at + 1, need, room, edit groups)
}
