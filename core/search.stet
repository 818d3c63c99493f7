// What the two searches share. Both build a group by going through a threshold's parts in order,
// and either meeting each part or passing over it.

import bitset { BitSet }
import ../quorum { Problem }
import ./formula { Formula, holds, mentions }

// Says that `need` of these parts still have to be met.
pub data Goal { need: Int, parts: [Formula] }

pub spec fn meets(group: BitSet, need: Int, parts: [Formula]) -> Bool {
  parts.count(part => holds(part, group)) >= need
}

pub spec fn meets_all(group: BitSet, goals: [Goal]) -> Bool {
  every goal in goals { meets(group, goal.need, goal.parts) }
}

// How many times the parts that a search has yet to go through name this replica.
pub spec fn mentions_left(parts: [Formula], later: [Goal], number: Int) -> Int {
  mentions_in(parts, number) + later.sum(goal => mentions_in(goal.parts, number))
}

pub spec fn mentions_in(parts: [Formula], number: Int) -> Int {
  claim result >= 0

  parts.sum(part => mentions(part, number))
}

// A short rule can have more groups than any machine could visit, so a search counts its steps.
pub type Budget { max_steps: Size, steps: Size }

pub fn Budget.new(max_steps: Size) -> Budget { Budget { max_steps, steps: 0 } }

pub fn Budget.spend(edit self) fails Problem {
  if @steps >= @max_steps { fail :too_many_steps(@max_steps) }
  @steps += 1
}

// This gets smaller with each step, which shows that a search ends whatever its budget.
pub spec fn work_left(parts: [Formula], later: [Goal]) -> Int {
  claim result >= 0

  parts.sum(part => weight(part)) + later.sum(goal => 1 + goal.parts.sum(part => weight(part)))
}

spec fn weight(formula: Formula) -> Int {
  claim result >= 1

  match formula {
    :member(_) => 1
    :threshold(_, parts) => 2 + parts.sum(part => weight(part))
  }
}
