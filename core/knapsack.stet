// Looks for a way to split the replicas that gives each of two tallies the votes that it needs.
// It goes through numbers of votes and not through groups, so it needs no limit on its steps.

import bitset { BitSet }
import ./formula { are_apart }
import ./tally { Tally, Voter, votes_of }

// Returns a group that has enough of the first's votes, and leaves the rival enough of its own.
pub fn split_votes(first: Tally, rival: Tally) -> BitSet? {
  require first.voters.size == rival.voters.size
  claim every a: BitSet {
    every b: BitSet {
      if result is none and are_apart(a, b) {
        votes_of(first.voters, a) < first.need or votes_of(rival.voters, b) < rival.need
      }
    }
  }

  if first.need > first.total() or rival.need > rival.total() { return none }
  (need, spare) = (max(first.need, 0), rival.total() - max(rival.need, 0))

  // With no voters to take, any votes at all are out of reach.
  no_voters = [0] + List.filled(need, spare + 1)
  if costs_with(no_voters, first.voters, rival.voters)[need] > spare { return none }
  var choice = Choice { taken: BitSet.new(), need, spare }
  choice.choose(first.voters, rival.voters, no_voters)
  choice.taken
}

// A list of costs has, for each number of votes, the fewest that the rival loses to a group with at
// least that many. Returns the costs when these voters may join the group too.
fn costs_with(before: [Int], voters: [Voter], rivals: [Voter]) -> List<Int> {
  require voters.size == rivals.size
  claim result.size == before.size
  claim if before.first() == 0 and are_same_replicas(voters, rivals) {
    are_low_enough(result, voters, rivals)
  }

  var costs = copy before
  for at, voter in voters {
    invariant if before.first() == 0 and are_same_replicas(voters, rivals) {
      are_low_enough(costs, voters[..at], rivals[..at])
    }

    (votes, loss) = (voter.votes, rivals[at].votes)
    costs = List.filled_by(costs.size, need => min(costs[need], costs[max(need - votes, 0)] + loss))
  }

  costs
}

spec fn are_same_replicas(voters: [Voter], rivals: [Voter]) -> Bool {
  voters.size == rivals.size and every at, voter in voters { voter.number == rivals[at].number }
}

// No group costs the rival less than the list says.
spec fn are_low_enough(costs: [Int], voters: [Voter], rivals: [Voter]) -> Bool {
  every group: BitSet {
    every need, cost in costs {
      if votes_of(voters, group) >= need { cost <= votes_of(rivals, group) }
    }
  }
}

// The group still needs `need` votes, and the rival can lose `spare` more.
type Choice { taken: BitSet, need: Int, spare: Int }

// Takes each of these voters in turn, if the ones after it can then finish the group. `later` has
// the costs for those that follow them all. Halving the list saves keeping costs for every voter.
fn Choice.choose(edit self, voters: [Voter], rivals: [Voter], later: [Int]) {
  proved require not voters.is_empty() or @need == 0
  claim terminates
  decreases voters.size

  if @need == 0 { return }
  if voters is [voter] {
    (need, spare) = (max(@need - voter.votes, 0), @spare - rivals[0].votes)
    if later[need] <= spare {
      @taken.add(voter.number)
      (@need, @spare) = (need, spare)
    }

    return
  }

  half = voters.size / 2

  // allow(deep-input): each call has half of the voters.
  @choose(voters[..half], rivals[..half], costs_with(later, voters[half..], rivals[half..]))
  @choose(voters[half..], rivals[half..], later)
}
