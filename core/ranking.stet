// Lists the minimal groups of a tally. It takes the replicas with the most votes first, so a group
// is minimal as soon as it has enough, and it never enters a branch that has no group.

import bitset { BitSet }
import ../quorum { Problem }
import ./findings { has_same }
import ./formula { Formula, are_same, is_minimal_set, is_within }
import ./listing { is_listing }
import ./search { Budget }
import ./sizes { size_below }
import ./tally { Tally, Voter, is_count_of, votes_of }

// `totals[at]` is the votes of the voters before that position.
pub type Ranking { pub readonly need: Int, pub readonly voters: List<Voter>, totals: List<Int> }
  claim every at, voter in @voters {
    every before in 0..at {
      @voters[before].votes >= voter.votes and @voters[before].number != voter.number
    }
  }

  claim @totals.size == @voters.size + 1
    and every at, voter in @voters { @totals[at + 1] == @totals[at] + voter.votes }

  claim every group: BitSet {
    members_in(@voters, group) == size_below(group, @voters.size)
  }

spec fn members_in(voters: [Voter], group: BitSet) -> Int {
  claim 0 <= result <= voters.size

  voters.sum(voter => Int(group.has(voter.number)))
}

pub fn Ranking.new(tally: Tally) -> Ranking {
  claim result.need == tally.need and result.voters.size == tally.voters.size
  claim every group: BitSet {
    votes_of(result.voters, group) == votes_of(tally.voters, group)
  }

  spec width = tally.voters.size
  spec by_number = tally.voters
  voters = tally.voters.sorted_by(voter => (-voter.votes, voter.place))
  var totals: List<Int> = [0]
  for at, voter in voters { totals.push(totals[at] + voter.votes) }

  // Sorting changes neither a group's votes nor its size.
  prove every group: BitSet {
    votes_of(voters, group) == votes_of(by_number, group)
      and members_in(voters, group) == size_below(group, width)
  } by {
    members_by_number(by_number, group, width)
  }

  Ranking { need: tally.need, voters, totals }
}

pub fn Ranking.has_group(self, max_size: Size?) -> Bool {
  @can_finish(0, @need, max_size else @voters.size)
}

// Whether `room` of the voters from this position on can have `need` votes.
pub fn Ranking.can_finish(self, at: Size, need: Int, room: Size) -> Bool {
  require at <= @voters.size
  claim if result and need > 0 { at < @voters.size and room > 0 }
  claim every group: BitSet {
    if not result and members_in(@voters[at..], group) <= room {
      votes_of(@voters[at..], group) < need
    }
  } by {
    @first_have_most(at, room, group)
  }

  @totals[min(at + room, @voters.size)] - @totals[at] >= need
}

// Fails if listing the groups would take too many steps. It keeps none of them, so a refusal takes
// little memory, however many replicas each group has.
pub fn Ranking.check_steps(self, max_size: Size?, max_steps: Size) fails Problem {
  var budget = Budget(max_steps)
  @spend_on(0, @need, max_size else @voters.size, edit budget)
}

// Follows the branches that `collect` would. As in the general listing, each choice is a step and
// each group is two, so a rule with one vote for each replica has the same limit in both.
fn Ranking.spend_on(self, at: Size, need: Int, room: Size, edit budget: Budget) fails Problem {
  claim if fails { fails Problem.too_many_steps(_) }
  claim terminates
  decreases @voters.size - at

  if not @can_finish(at, need, room) { return }
  budget.spend()
  if need <= 0 { return budget.spend() }

  // allow(deep-input): it goes one call deep for each replica of the caller's own rule.
  @spend_on(at + 1, need - @voters[at].votes, room - 1, edit budget)
  @spend_on(at + 1, need, room, edit budget)
}

pub fn Ranking.minimal_groups(self, max_size: Size?, max_steps: Size) -> List<BitSet>
    fails Problem {
  claim if succeeds {
    every formula: Formula {
      if is_count_of(formula, @need, @voters) {
        is_listing(result, formula, @voters.size, max_size)
      }
    }
  }

  claim if fails { fails Problem.too_many_steps(_) }

  @check_steps(max_size, max_steps)
  var groups = List<BitSet>()
  nobody = BitSet.new()
  @collect(nobody, 0, @need, max_size else @voters.size, edit groups)
  groups
}

// The group has enough votes, and no smaller part of it has.
spec fn Ranking.is_minimal(self, group: BitSet) -> Bool {
  votes_of(@voters, group) >= @need and every smaller: BitSet {
    if is_within(smaller, group) and votes_of(@voters, smaller) >= @need {
      is_within(group, smaller)
    }
  }
}

// `taken` only has voters from before `at`. It's `need` votes short, and without any one of its
// members it wouldn't have enough.
spec fn Ranking.is_start(self, taken: BitSet, at: Int, need: Int) -> Bool {
  0 <= at <= @voters.size
    and votes_of(@voters, taken) + need == @need
    and (every i in 0..at {
      if taken.has(@voters[i].number) { need + @voters[i].votes > 0 }
    })
    and every number: Int {
      if taken.has(number) {
        any i in 0..at { @voters[i].number == number }
      }
    }
}

// Of the voters before `at`, the group has just those that `taken` has.
spec fn Ranking.starts_as(self, group: BitSet, taken: BitSet, at: Int) -> Bool {
  0 <= at <= @voters.size
    and every i in 0..at { group.has(@voters[i].number) == taken.has(@voters[i].number) }
}

// Records each way to add `need` votes to `taken`, with at most `room` of the voters from `at` on.
fn Ranking.collect(
  self,
  taken: BitSet,
  at: Size,
  need: Int,
  room: Size,
  edit groups: List<BitSet>,
) {
  proved require @is_start(taken, at, need)
  claim (old groups).is_prefix_of(groups)
  claim every new in (old groups).size..groups.size {
    @is_minimal(groups[new])
      and members_in(@voters, groups[new]) <= members_in(@voters, taken) + room
      and @starts_as(groups[new], taken, at)
      and every other in (old groups).size..new { not are_same(groups[other], groups[new]) }
  }

  claim every group: BitSet {
    if @is_minimal(group)
        and is_within(taken, group)
        and votes_of(@voters[at..], group) >= need
        and members_in(@voters[at..], group) <= room {
      has_same(groups, group)
    }
  }

  claim terminates
  decreases @voters.size - at

  if not @can_finish(at, need, room) { return }
  if need <= 0 {
    proof @enough_is_minimal(taken, at, need)
    return groups.push(copy taken)
  }

  var more = copy taken
  more.add(@voters[at].number)
  proof @start_with_next(taken, more, at, need)

  // allow(deep-input): it goes one call deep for each replica of the caller's own rule.
  @collect(more, at + 1, need - @voters[at].votes, room - 1, edit groups)
  @collect(taken, at + 1, need, room, edit groups)
}

// No `room` of the voters from `at` on have more votes than the first `room` of them.
proof fn Ranking.first_have_most(self, at: Size, room: Size, group: BitSet) {
  require at <= @voters.size
  claim if members_in(@voters[at..], group) <= room {
    votes_of(@voters[at..], group) <= @totals[min(at + room, @voters.size)] - @totals[at]
  }

  decreases @voters.size - at

  if at < @voters.size {
    @first_have_most(at + 1, room, group)
    if room > 0 { @first_have_most(at + 1, room - 1, group) }
  }
}

// The next voter has no more votes than any that was taken, so it can't make one of those needless.
proof fn Ranking.start_with_next(self, taken: BitSet, more: BitSet, at: Size, need: Int) {
  require @is_start(taken, at, need), at < @voters.size, need > 0
  require every number: Int {
    more.has(number) == (number == @voters[at].number or taken.has(number))
  }

  claim @is_start(taken, at + 1, need) and @is_start(more, at + 1, need - @voters[at].votes)
  claim not taken.has(@voters[at].number)
  claim members_in(@voters, more) == members_in(@voters, taken) + 1
}

proof fn Ranking.enough_is_minimal(self, taken: BitSet, at: Size, need: Int) {
  require @is_start(taken, at, need), need <= 0
  claim @is_minimal(taken)
}

proof fn members_by_number(voters: [Voter], group: BitSet, width: Size) {
  require width == voters.size, every number, voter in voters { voter.number == number }
  claim members_in(voters, group) == size_below(group, width)

  if width > 0 { members_by_number(voters[..width - 1], group, width - 1) }
}
