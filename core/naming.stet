// The proofs that carry what's known of a listing of sets over to groups of names.

import bitset { BitSet }
import ../quorum {
  Rule, have_same_members, is_minimal_for, is_part_of, is_within_limit, lists_minimal, satisfies,
}
import ./findings { has_same }
import ./formula { Formula, are_same, holds, is_minimal_set, is_within }
import ./listing { is_listing }
import ./roster { Roster }
import ./sizes { fits, is_below, size_below }

pub proof fn listing_in_names(
  roster: Roster,
  rule: Rule,
  formula: Formula,
  limit: Size?,
  sets: [BitSet],
  groups: [List<Text>],
) {
  require roster.translates(rule, formula), is_listing(sets, formula, roster.names.size, limit)
  require groups.size == sets.size, every at, set in sets { roster.spells(set, groups[at]) }
  claim lists_minimal(groups, rule, limit)

  prove every at, group in groups {
    is_minimal_for(group, rule)
      and is_within_limit(group, limit)
      and is_below(sets[at], roster.names.size)
  } by {
    minimal_in_names(roster, rule, formula, sets[at], group)
  }

  prove every at, group in groups {
    every before in 0..at { not have_same_members(groups[before], group) }
  } by {
    same_in_names(roster, sets[before], groups[before], sets[at], group)
  }

  prove every wanted: List<Text> {
    if is_minimal_for(wanted, rule) and is_within_limit(wanted, limit) {
      any group in groups { have_same_members(group, wanted) }
    }
  } by {
    spec set = roster.known(wanted)
    minimal_as_set(roster, rule, formula)
    known_is_no_larger(roster)
    prove has_same(sets, set)
  }
}

// Any sufficient group within the limit has a listed one inside it.
pub proof fn listing_covers_names(
  roster: Roster,
  rule: Rule,
  formula: Formula,
  limit: Size?,
  sets: [BitSet],
) {
  require roster.translates(rule, formula), is_listing(sets, formula, roster.names.size, limit)
  claim every group: List<Text> {
    if satisfies(group, rule) and is_within_limit(group, limit) {
      any set in sets { is_within(set, roster.known(group)) }
    }
  } by {
    known_is_no_larger(roster)
    listing.listing_covers(sets, formula, roster.names.size, limit, roster.known(group))
  }
}

proof fn same_in_names(roster: Roster, a: BitSet, a_names: [Text], b: BitSet, b_names: [Text]) {
  require roster.agree(a, a_names),
    is_part_of(a_names, roster.names),
    is_below(a, roster.names.size)
  require roster.agree(b, b_names),
    is_part_of(b_names, roster.names),
    is_below(b, roster.names.size)
  claim are_same(a, b) == have_same_members(a_names, b_names)
}

proof fn within_in_names(roster: Roster, a: BitSet, a_names: [Text], b: BitSet, b_names: [Text]) {
  require roster.agree(a, a_names), roster.agree(b, b_names)
  claim if is_within(a, b) and is_part_of(a_names, roster.names) { is_part_of(a_names, b_names) }
  claim if is_part_of(a_names, b_names) and is_below(a, roster.names.size) { is_within(a, b) }
}

pub proof fn minimal_in_names(
  roster: Roster,
  rule: Rule,
  formula: Formula,
  set: BitSet,
  group: List<Text>,
) {
  require roster.translates(rule, formula), roster.spells(set, group), is_minimal_set(formula, set)
  claim is_minimal_for(group, rule) and is_below(set, roster.names.size)

  prove every smaller: List<Text> {
    if is_part_of(smaller, group) and satisfies(smaller, rule) { is_part_of(group, smaller) }
  } by {
    spec part = roster.known(smaller)
    prove holds(formula, part)
    within_in_names(roster, part, smaller, set, group)
    within_in_names(roster, set, group, part, smaller)
  }

  spec again = roster.known(group)
  prove holds(formula, again)
  within_in_names(roster, again, group, set, group)
  prove is_within(set, again)
}

// This and the next lemma speak of every group, and don't take one. In a caller's proofs, a lemma's
// parameter may hold names of any length, which `Roster.known` can't be given.
proof fn minimal_as_set(roster: Roster, rule: Rule, formula: Formula) {
  require roster.translates(rule, formula)
  claim every group: List<Text> {
    if is_minimal_for(group, rule) {
      is_minimal_set(formula, roster.known(group)) and is_part_of(group, roster.names)
    }
  } by {
    spec set = roster.known(group)
    prove every smaller: BitSet {
      if is_within(smaller, set) and holds(formula, smaller) {
        is_within(set, smaller) and is_part_of(group, roster.names)
      }
    } by {
      spec part = roster.names_of(smaller)
      within_in_names(roster, smaller, part, set, group)
    }
  }
}

// The list may name a replica twice, or one that isn't on the roster.
proof fn known_is_no_larger(roster: Roster) {
  claim every group: List<Text> {
    size_below(roster.known(group), roster.names.size) <= group.size
  } by {
    spec once = roster.names_of(roster.known(group))
    pigeonhole(once, name => name, group)
  }
}
