// The proof that the listing needn't trim its groups or look for copies, if the formula names no
// replica twice. Each step of the search has a lemma: what's frugal after it was frugal before it.

import bitset { BitSet }
import ./formula {
  Formula, are_same, holds, is_minimal_set, is_within, mentions, more_members_hold,
}
import ./search { Goal, meets, meets_all, mentions_in, mentions_left }

// Each replica has been taken, or is in one place that's still to come, or neither.
pub spec fn is_unshared(taken: BitSet, parts: [Formula], later: [Goal]) -> Bool {
  every number: Int {
    Int(taken.has(number)) + mentions_left(parts, later, number) <= 1
  }
}

// The group adds to `taken` just enough to meet these goals.
pub spec fn is_frugal(
  group: BitSet,
  taken: BitSet,
  need: Int,
  parts: [Formula],
  later: [Goal],
) -> Bool {
  opaque

  is_drawn_from(group, taken, parts, later)
    and meets_exactly(group, need, parts)
    and (every goal in later { meets_exactly(group, goal.need, goal.parts) })
    and every smaller: BitSet {
      if is_within(smaller, group) and meets(smaller, need, parts) and meets_all(smaller, later) {
        keeps_new(smaller, group, taken)
      }
    }
}

// The groups that `after` has beyond `before` are frugal, and all different.
pub spec fn adds_frugal(
  before: [BitSet],
  after: [BitSet],
  taken: BitSet,
  need: Int,
  parts: [Formula],
  later: [Goal],
) -> Bool {
  every at in before.size..after.size {
    is_frugal(after[at], taken, need, parts, later)
      and every other in before.size..at { not are_same(after[other], after[at]) }
  }
}

spec fn is_drawn_from(group: BitSet, taken: BitSet, parts: [Formula], later: [Goal]) -> Bool {
  is_within(taken, group) and every number: Int {
    if group.has(number) { taken.has(number) or mentions_left(parts, later, number) > 0 }
  }
}

spec fn meets_exactly(group: BitSet, need: Int, parts: [Formula]) -> Bool {
  parts.count(part => holds(part, group)) == max(need, parts.count(part => is_free(part)))
}

spec fn keeps_new(smaller: BitSet, group: BitSet, taken: BitSet) -> Bool {
  every number: Int {
    if group.has(number) { taken.has(number) or smaller.has(number) }
  }
}

// The formula is met with no members at all.
spec fn is_free(formula: Formula) -> Bool {
  match formula {
    :member(_) => false
    :threshold(need, parts) => parts.count(part => is_free(part)) >= need
  }
}

proof fn strangers_dont_help(formula: Formula, group: BitSet) {
  require every number: Int {
    if group.has(number) { mentions(formula, number) == 0 }
  }

  claim holds(formula, group) == is_free(formula)

  if formula is :threshold(_, parts) {
    prove every part in parts { holds(part, group) == is_free(part) } by {
      strangers_dont_help(part, group)
    }
  }
}

proof fn strangers_meet_no_part(parts: [Formula], group: BitSet) {
  require every number: Int {
    if group.has(number) { mentions_in(parts, number) == 0 }
  }

  claim parts.count(part => holds(part, group)) == parts.count(part => is_free(part))
  claim every part in parts { holds(part, group) == is_free(part) }

  prove every part in parts { holds(part, group) == is_free(part) } by {
    strangers_dont_help(part, group)
  }
}

pub proof fn frugal_at_end(taken: BitSet, need: Int, parts: [Formula], later: [Goal]) {
  require meets(taken, need, parts), later.is_empty()
  claim if is_unshared(taken, parts, later) { is_frugal(taken, taken, need, parts, later) }

  if is_unshared(taken, parts, later) { strangers_meet_no_part(parts, taken) }
}

pub proof fn frugal_for_next_goal(taken: BitSet, need: Int, parts: [Formula], later: [Goal]) {
  require meets(taken, need, parts), not later.is_empty()

  spec goal = later[later.size - 1]
  spec earlier = later[..later.size - 1]

  claim every number: Int {
    mentions_left(parts, later, number)
      == mentions_in(parts, number) + mentions_left(goal.parts, earlier, number)
  }

  claim every group: BitSet {
    if is_unshared(taken, parts, later)
        and is_frugal(group, taken, goal.need, goal.parts, earlier) {
      is_frugal(group, taken, need, parts, later)
    }
  } by {
    strangers_meet_no_part(parts, taken)
    strangers_meet_no_part(parts, group)
  }
}

// This covers a first part that's already met, and one that's passed over.
pub proof fn frugal_without_first(
  taken: BitSet,
  need: Int,
  parts: [Formula],
  later: [Goal],
  need_after: Int,
) {
  require not parts.is_empty(), need_after == need - Int(holds(parts[0], taken))
  claim every number: Int {
    mentions_left(parts, later, number)
      == mentions(parts[0], number) + mentions_left(parts[1..], later, number)
  }

  claim every group: BitSet {
    if is_unshared(taken, parts, later) and is_frugal(group, taken, need_after, parts[1..], later) {
      is_frugal(group, taken, need, parts, later)
        and holds(parts[0], group) == holds(parts[0], taken)
    }
  } by {
    strangers_meet_no_part(parts, taken)
    strangers_dont_help(parts[0], group)
    prove every smaller: BitSet {
      if is_within(smaller, group) and meets(smaller, need, parts) {
        meets(smaller, need_after, parts[1..])
      }
    }
  }
}

// If a group has no other part to spare, then it meets its first, and so must any smaller one.
proof fn first_is_needed(group: BitSet, taken: BitSet, need: Int, parts: [Formula], later: [Goal]) {
  require not parts.is_empty(), not meets(taken, need, parts), not holds(parts[0], taken)
  require is_unshared(taken, parts, later)
  require holds(parts[0], group), meets_exactly(group, need - 1, parts[1..])
  claim meets_exactly(group, need, parts)
  claim every smaller: BitSet {
    if is_within(smaller, group) and meets(smaller, need, parts) {
      holds(parts[0], smaller) and meets(smaller, need - 1, parts[1..])
    }
  }

  strangers_meet_no_part(parts, taken)
  prove every smaller: BitSet {
    if is_within(smaller, group) { parts[1..].count(part => holds(part, smaller)) <= need - 1 }
  } by {
    prove every part in parts[1..] {
      if holds(part, smaller) { holds(part, group) }
    } by {
      more_members_hold(part, smaller, group)
    }
  }
}

pub proof fn frugal_with_member(
  taken: BitSet,
  more: BitSet,
  need: Int,
  parts: [Formula],
  later: [Goal],
) {
  require not parts.is_empty(), not meets(taken, need, parts), not holds(parts[0], taken)
  require parts[0] is :member(added)
    and every number: Int { more.has(number) == (number == added or taken.has(number)) }

  claim every group: BitSet {
    if is_unshared(taken, parts, later) and is_frugal(group, more, need - 1, parts[1..], later) {
      is_frugal(group, taken, need, parts, later) and holds(parts[0], group)
    }
  } by {
    frugal_without_first(taken, need, parts, later, need)
    prove is_drawn_from(group, taken, parts, later)
    first_is_needed(group, taken, need, parts, later)
  }
}

pub proof fn frugal_inside_first(
  taken: BitSet,
  need: Int,
  parts: [Formula],
  later: [Goal],
  inner_need: Int,
  inner: [Formula],
  goals: [Goal],
) {
  require not parts.is_empty(), not meets(taken, need, parts), not holds(parts[0], taken)
  require parts[0] is :threshold(first_need, first_parts)
    and first_need == inner_need
    and identical(first_parts[..], inner)
  require goals.size == later.size + 1, identical(goals[..later.size], later)
  require goals[later.size].need == need - 1, identical(goals[later.size].parts, parts[1..])
  claim every number: Int {
    mentions_left(parts, later, number) == mentions_left(inner, goals, number)
  }

  claim every group: BitSet {
    if is_unshared(taken, parts, later) and is_frugal(group, taken, inner_need, inner, goals) {
      is_frugal(group, taken, need, parts, later) and holds(parts[0], group)
    }
  } by {
    first_is_needed(group, taken, need, parts, later)
  }
}

// The groups of one branch meet the first part and the other's don't, so none is found twice.
pub proof fn branches_differ(
  before: [BitSet],
  middle: [BitSet],
  after: [BitSet],
  taken: BitSet,
  need: Int,
  parts: [Formula],
  later: [Goal],
) {
  require not parts.is_empty(), before.is_prefix_of(middle), middle.is_prefix_of(after)
  require adds_frugal(before, middle, taken, need, parts, later)
  require adds_frugal(middle, after, taken, need, parts, later)
  require every at in before.size..middle.size { holds(parts[0], middle[at]) }
  require every at in middle.size..after.size { not holds(parts[0], after[at]) }
  claim adds_frugal(before, after, taken, need, parts, later)

  prove every at in middle.size..after.size {
    every other in before.size..middle.size { not are_same(after[other], after[at]) }
  } by {
    if are_same(after[other], after[at]) { more_members_hold(parts[0], after[other], after[at]) }
  }
}

pub proof fn frugal_is_minimal(
  formula: Formula,
  group: BitSet,
  nobody: BitSet,
  parts: [Formula],
  later: [Goal],
) {
  require parts.size == 1, identical(parts[0], formula), later.is_empty()
  require every number: Int { not nobody.has(number) }
  require is_frugal(group, nobody, 1, parts, later)
  claim is_minimal_set(formula, group)
}
