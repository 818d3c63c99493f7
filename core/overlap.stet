// Looks for a group of one formula and a group of another that have no member in common.

import bitset { BitSet }
import ../quorum { Problem }
import ./compiled { Compiled }
import ./formula {
  Formula, are_apart, count_met, holds, is_minimal_set, is_within, more_members_hold,
}
import ./knapsack { split_votes }
import ./ranking { Ranking }
import ./search { Budget, Goal, Passed, meets, meets_all, meets_none, work_left }
import ./tally { votes_of }

// Returns such a pair of minimal groups, or none if there's no pair within `everyone`.
pub fn find_apart(
  rule: Compiled,
  rival: Compiled,
  everyone: BitSet,
  max_steps: Size,
) -> (BitSet, BitSet)? fails Problem {
  claim if succeeds and result is some((a, b)) {
    is_minimal_set(rule.formula, a) and is_minimal_set(rival.formula, b) and are_apart(a, b)
  }

  claim if succeeds and result is none {
    every a: BitSet {
      if holds(rule.formula, a) { blocks(a, rival.formula, everyone) }
    }
  }

  claim if fails { fails Problem.too_many_steps(_) }

  (first, second) = (rule.formula, rival.formula)
  if overlap_by_counting(first, second) { return none }
  if rule.votes is some(votes) and rival.votes is some(rival_votes) {
    taken = try split_votes(votes, rival_votes)
    free = taken.complement(rule.width)
    if not (first.is_met_by(taken) and second.is_met_by(free)) { panic("the split serves both") }
    return (first.trim(taken), second.trim(free))
  }

  start = try Split.of(BitSet.new(), everyone, second)
  end = try start.search(rule, second, max_steps)
  (first.trim(end.taken), second.trim(end.free))
}

// Whether the formulas need more parts between them than two separate groups could meet. It pairs
// the parts by position, which settles most rules that are laid out alike, however many groups they
// have. False only means that it can't tell.
fn overlap_by_counting(first: Formula, second: Formula) -> Bool {
  claim if result {
    every a: BitSet {
      every b: BitSet {
        if holds(first, a) and holds(second, b) { not are_apart(a, b) }
      }
    }
  }

  match (first, second) {
    (:member(one), :member(other)) => one == other
    (:threshold(need, parts), :threshold(rival_need, rivals)) if parts.size == rivals.size => {
      var most_met = 0
      for at, part in parts {
        invariant every a: BitSet {
          every b: BitSet {
            if are_apart(a, b) {
              parts[..at].count(each => holds(each, a)) + rivals[..at].count(each => holds(each, b))
                <= most_met
            }
          }
        }

        most_met += if overlap_by_counting(part, rivals[at]) { 1 } else { 2 }
      }

      i128(need) + rival_need > most_met
    }
    else => false
  }
}

// Every group that the rival could make from the free replicas overlaps this one.
pub spec fn blocks(group: BitSet, rival: Formula, free: BitSet) -> Bool {
  every other: BitSet {
    if is_within(other, free) and holds(rival, other) { not are_apart(group, other) }
  }
}

// The search takes replicas for the first group, as long as the free ones can make the second.
type Split { taken: BitSet, free: BitSet }

spec fn Split.leaves_room(self, rival: Formula) -> Bool {
  are_apart(@taken, @free) and holds(rival, @free)
}

// Returns none if the free replicas aren't enough for the rival.
fn Split.of(take taken: BitSet, take free: BitSet, rival: Formula) -> Split? {
  claim if result is some(split) {
    split.taken == old taken and split.free == old free and holds(rival, split.free)
  }

  claim if result is none {
    every other: BitSet {
      if is_within(other, old free) { not holds(rival, other) }
    }
  }

  prove every other: BitSet {
    if is_within(other, free) and holds(rival, other) { holds(rival, free) }
  } by {
    more_members_hold(rival, other, free)
  }

  if rival.is_met_by(free) { Split { taken, free } } else { none }
}

fn Split.taking(self, number: Size, rival: Formula) -> Split? {
  proved require @leaves_room(rival)
  claim if result is some(next) {
    next.leaves_room(rival) and every other: Int {
      next.taken.has(other) == (other == number or @taken.has(other))
    }
  }

  claim every group: BitSet {
    if group.has(number)
        and (result is none or result is some(next) and blocks(group, rival, next.free)) {
      blocks(group, rival, @free)
    }
  }

  var taken = copy @taken, free = copy @free
  taken.add(number)
  free.remove(number)
  Split.of(taken, free, rival)
}

// Takes a group of the formula, or returns none if each one leaves too few for the rival.
fn Split.search(self, rule: Compiled, rival: Formula, max_steps: Size) -> Split? fails Problem {
  proved require @leaves_room(rival)
  claim if succeeds and result is some(end) {
    end.leaves_room(rival) and holds(rule.formula, end.taken)
  }

  claim if succeeds and result is none {
    every group: BitSet {
      if is_within(@taken, group) and holds(rule.formula, group) { blocks(group, rival, @free) }
    }
  }

  var budget = Budget(max_steps)
  votes = rule.votes else return @extend(1, [rule.formula], [], :nothing, rival, edit budget)
  ranking = Ranking(votes)
  @take_votes(ranking, 0, ranking.need, rival, edit budget) catch problem {
    // Weighted votes may be written in an order that happens to rule out more groups early.
    if not votes.is_weighted() { fail problem }
    budget = Budget(max_steps)
    @extend(1, [rule.formula], [], :nothing, rival, edit budget)
  }
}

// Takes `need` more votes from the voters at `at` and after. It follows the branches that listing
// them does, or fewer, so it can't run out of steps where that wouldn't.
fn Split.take_votes(
  self,
  ranking: Ranking,
  at: Size,
  need: Int,
  rival: Formula,
  edit budget: Budget,
) -> Split? fails Problem {
  proved require @leaves_room(rival), at <= ranking.voters.size
  claim if succeeds and result is some(end) {
    end.leaves_room(rival)
      and is_within(@taken, end.taken)
      and votes_of(ranking.voters[at..], end.taken) >= need
  }

  claim if succeeds and result is none {
    every group: BitSet {
      if votes_of(ranking.voters[at..], group) >= need { blocks(group, rival, @free) }
    }
  }

  claim if fails { fails Problem.too_many_steps(_) }
  claim terminates
  decreases ranking.voters.size - at

  if not ranking.can_finish(at, need, ranking.voters.size) { return none }
  budget.spend()
  if need <= 0 { return copy self }
  voter = ranking.voters[at]

  // allow(deep-input): it goes one call deep for each replica of the caller's own rule.
  if @taking(voter.number, rival) is some(next)
      and next.take_votes(ranking, at + 1, need - voter.votes, rival, edit budget) is some(end) {
    return end
  }

  @take_votes(ranking, at + 1, need, rival, edit budget)
}

// Takes more replicas, to meet `need` of the parts and then the later goals, last first. Returns
// none if every way of doing so meets a `passed` part, or leaves too few for the rival.
fn Split.extend(
  self,
  need: Int,
  parts: [Formula],
  later: [Goal],
  passed: Passed,
  rival: Formula,
  edit budget: Budget,
) -> Split? fails Problem {
  proved require @leaves_room(rival)
  claim if succeeds and result is some(end) {
    end.leaves_room(rival)
      and is_within(@taken, end.taken)
      and meets(end.taken, need, parts)
      and meets_all(end.taken, later)
  }

  claim if succeeds and result is none {
    every group: BitSet {
      if is_within(@taken, group)
          and meets(group, need, parts)
          and meets_all(group, later)
          and meets_none(group, passed) {
        blocks(group, rival, @free)
      }
    }
  }

  claim if fails { fails Problem.too_many_steps(_) }
  claim terminates
  decreases work_left(parts, later)

  budget.spend()
  if count_met(parts, @taken) >= need {
    goal = later.last() else return copy self

    // allow(deep-input): it goes at most two calls deep for each node of the caller's own rule.
    return @extend(goal.need, goal.parts, later[..later.size - 1], passed, rival, edit budget)
  }

  if parts.size < need { return none }
  rest = parts[1..]

  // Any group either meets the first part or doesn't, and the search tries both.
  prove every group: BitSet {
    parts.count(part => holds(part, group))
      == Int(holds(parts[0], group)) + rest.count(part => holds(part, group))
  }

  // A part that's already met costs nothing, so there's no point in passing over it.
  if parts[0].is_met_by(@taken) {
    end = try @extend(need - 1, rest, later, passed, rival, edit budget)
    proof more_members_hold(parts[0], @taken, end.taken)
    return end
  }

  match parts[0] {
    :member(number) => if @taking(number, rival) is some(next)
        and not passed.rules_out(next.taken) {
      if next.extend(need - 1, rest, later, passed, rival, edit budget) is some(end) { return end }
    }
    :threshold(inner_need, inner) => {
      goals = later + [Goal { need: need - 1, parts: rest }]
      if @extend(inner_need, inner, goals, passed, rival, edit budget) is some(end) { return end }
    }
  }

  @extend(need, rest, later, :part(parts[0], passed), rival, edit budget)
}
