// Rules in the form that the searches use. Replicas are numbers, a group is a set of bits, and
// every node counts its parts.

import bitset { BitSet }

pub type Formula = member(Size) | threshold(Int, List<Formula>)

pub spec fn holds(formula: Formula, group: BitSet) -> Bool {
  match formula {
    :member(number) => group.has(number)
    :threshold(need, parts) => parts.count(part => holds(part, group)) >= need
  }
}

pub spec fn is_within(small: BitSet, large: BitSet) -> Bool {
  every number: Int {
    if small.has(number) { large.has(number) }
  }
}

pub spec fn are_apart(a: BitSet, b: BitSet) -> Bool {
  every number: Int { not (a.has(number) and b.has(number)) }
}

pub spec fn are_same(a: BitSet, b: BitSet) -> Bool {
  every number: Int { a.has(number) == b.has(number) }
}

// The group is sufficient, and no smaller part of it is.
pub spec fn is_minimal_set(formula: Formula, group: BitSet) -> Bool {
  holds(formula, group) and every smaller: BitSet {
    if is_within(smaller, group) and holds(formula, smaller) { is_within(group, smaller) }
  }
}

// How many times the formula names this replica.
pub spec fn mentions(formula: Formula, number: Int) -> Int {
  claim result >= 0

  match formula {
    :member(named) => Int(named == number)
    :threshold(_, parts) => parts.sum(part => mentions(part, number))
  }
}

pub fn Formula.is_met_by(self, group: BitSet) -> Bool {
  claim result == holds(self, group)

  match self {
    :member(number) => group.has(number)
    :threshold(need, parts) => has_enough(need, parts, group)
  }
}

// Stops at the first part that settles the answer.
fn has_enough(need: Int, parts: [Formula], group: BitSet) -> Bool {
  claim result == (parts.count(part => holds(part, group)) >= need)

  var left = need
  for at, part in parts {
    if left <= 0 or left > parts.size - at { break }
    if part.is_met_by(group) { left -= 1 }
  }

  left <= 0
}

pub fn count_met(parts: [Formula], group: BitSet) -> Size {
  claim result == parts.count(part => holds(part, group))

  var count: Size = 0
  for part in parts {
    if part.is_met_by(group) { count += 1 }
  }

  count
}

// Drops members from a sufficient group until it needs all that are left.
pub fn Formula.trim(self, group: BitSet) -> BitSet {
  claim if holds(self, group) { is_minimal_set(self, result) }
  claim is_within(result, group)

  var kept = copy group
  members = group.list()
  for at, number in reverse members {
    invariant is_within(kept, group) and if holds(self, group) { holds(self, kept) }
    invariant every smaller: BitSet {
      if is_within(smaller, kept) and holds(self, smaller) {
        every i in at..members.size { smaller.has(members[i]) == kept.has(members[i]) }
      }
    }

    var fewer = copy kept
    fewer.remove(number)
    prove every smaller: BitSet {
      if is_within(smaller, fewer) and holds(self, smaller) { holds(self, fewer) }
    } by {
      more_members_hold(self, smaller, fewer)
    }

    if @is_met_by(fewer) { kept = fewer }
  }

  kept
}

// Adding members never makes a group insufficient.
pub proof fn more_members_hold(formula: Formula, small: BitSet, large: BitSet) {
  require is_within(small, large)
  claim if holds(formula, small) { holds(formula, large) }

  if formula is :threshold(_, parts) {
    prove every part in parts {
      if holds(part, small) { holds(part, large) }
    } by {
      more_members_hold(part, small, large)
    }
  }
}
