// What the general listing and the general search for a miss share. Both build a group by going
// through a threshold's parts in order, and either meeting each part or passing over it. Their
// counterparts for votes only use the budget.

import bitset { BitSet }
import ../quorum { Problem }
import ./formula { Formula, holds, is_within, mentions, more_members_hold }

// Says that `need` of these parts still have to be met.
pub data Goal { need: Int, parts: [Formula] }

pub spec fn meets(group: BitSet, need: Int, parts: [Formula]) -> Bool {
  parts.count(part => holds(part, group)) >= need
}

pub spec fn meets_all(group: BitSet, goals: [Goal]) -> Bool {
  every goal in goals { meets(group, goal.need, goal.parts) }
}

// The parts that a branch of a search has passed over, latest first. The groups that meet one of
// them belong to the branch that took it. Without this, a replica that's named again would be taken
// there instead, and each group would be reached once for every choice of its members' mentions.
pub type Passed = nothing | part(read Formula, read Passed)

pub spec fn meets_none(group: BitSet, passed: Passed) -> Bool {
  match passed {
    :nothing => true
    :part(part, earlier) => not holds(part, group) and meets_none(group, earlier)
  }
}

// Whether every group that has these members belongs to another branch.
pub fn Passed.rules_out(self, taken: BitSet) -> Bool {
  claim if result {
    every group: BitSet {
      if is_within(taken, group) { not meets_none(group, self) }
    }
  }

  :part(part, earlier) = self else return false
  prove every group: BitSet {
    if is_within(taken, group) and holds(part, taken) { holds(part, group) }
  } by {
    more_members_hold(part, taken, group)
  }

  part.is_met_by(taken) or earlier.rules_out(taken)
}

// How many times the parts that a search has yet to go through name this replica.
pub spec fn mentions_left(parts: [Formula], later: [Goal], number: Int) -> Int {
  mentions_in(parts, number) + later.sum(goal => mentions_in(goal.parts, number))
}

pub spec fn mentions_in(parts: [Formula], number: Int) -> Int {
  claim result >= 0

  parts.sum(part => mentions(part, number))
}

// A short rule can have more groups than any machine could visit, so a search counts its steps.
pub type Budget { max_steps: Size, steps: Size }

pub fn Budget.new(max_steps: Size) -> Budget { Budget { max_steps, steps: 0 } }

pub fn Budget.spend(edit self) fails Problem {
  if @steps >= @max_steps { fail :too_many_steps(@max_steps) }
  @steps += 1
}

// This gets smaller with each step, which shows that a search ends whatever its budget.
pub spec fn work_left(parts: [Formula], later: [Goal]) -> Int {
  claim result >= 0

  parts.sum(part => weight(part)) + later.sum(goal => 1 + goal.parts.sum(part => weight(part)))
}

spec fn weight(formula: Formula) -> Int {
  claim result >= 1

  match formula {
    :member(_) => 1
    :threshold(_, parts) => 2 + parts.sum(part => weight(part))
  }
}
