// Formulas that only count the votes of replicas. The general listing and search would take those
// one at a time, as they're written, so they're added up for each replica first.

import bitset { BitSet }
import ./formula { Formula, holds }

// `place` is where the formula first names the replica.
pub data Voter { number: Size, votes: Size, place: Size }

// There's a voter for each replica, at the position of its number. Some may have no votes.
pub type Tally { pub readonly need: Int, pub readonly voters: List<Voter> }
  claim every number, voter in @voters { voter.number == number }

pub spec fn votes_of(voters: [Voter], group: BitSet) -> Int {
  claim result >= 0

  voters.sum(voter => if group.has(voter.number) { voter.votes } else { 0 })
}

// The formula is met by just the groups that have `need` of these votes.
pub spec fn is_count_of(formula: Formula, need: Int, voters: [Voter]) -> Bool {
  every group: BitSet { holds(formula, group) == (votes_of(voters, group) >= need) }
}

// Returns none if the formula does more than count votes. `width` is the number of replicas.
pub fn Tally.of(formula: Formula, width: Size) -> Tally? {
  claim if result is some(tally) {
    tally.voters.size == width and is_count_of(formula, tally.need, tally.voters)
  }

  :threshold(need, parts) = formula else return none
  if need == 1 and parts is [only] and only is :threshold(_, _) { return Tally.of(only, width) }

  var voters = List.filled_by(width, number => Voter { number, votes: 0, place: 0 })
  for at, part in parts {
    invariant every group: BitSet {
      votes_of(voters, group) == parts[..at].count(each => holds(each, group))
    }

    :member(number) = part else return none
    if voters[number].votes == 0 { voters[number].place = at }
    voters[number].votes += 1
  }

  Tally { need, voters }
}

pub fn Tally.total(self) -> Int { @voters.sum(voter => voter.votes) }

pub fn Tally.is_weighted(self) -> Bool { @voters.any(voter => voter.votes > 1) }
