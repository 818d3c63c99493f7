// Searches for a way to split the replicas that meets both a formula and its rival.

part split_by_parts, split_by_votes

import bitset { BitSet }
import ../quorum { Problem }
import ./compiled { Compiled }
import ./formula { Formula, are_apart, count_met, holds, is_within, more_members_hold }
import ./ranking { Ranking }
import ./search { Budget, Goal, Passed, meets, meets_all, meets_none, work_left }
import ./sizes { is_below }
import ./tally { is_count_of, votes_of }

// A search takes replicas for its own group, as long as the free ones can make the rival's.
pub data Split { taken: BitSet, free: BitSet }

// What was found meets both, or else there's nothing to find.
pub spec fn is_answer(found: Split?, formula: Formula, rival: Compiled) -> Bool {
  match found {
    some(split) => holds(formula, split.taken) and split.leaves_room(rival.formula)
    none => every group: BitSet {
      every other: BitSet {
        if holds(formula, group) and holds(rival.formula, other) and is_below(other, rival.width) {
          not are_apart(group, other)
        }
      }
    }
  }
}

pub spec fn Split.leaves_room(self, rival: Formula) -> Bool {
  are_apart(@taken, @free) and holds(rival, @free)
}

// Every group that the rival could make from the free replicas overlaps this one.
spec fn blocks(group: BitSet, rival: Formula, free: BitSet) -> Bool {
  every other: BitSet {
    if is_within(other, free) and holds(rival, other) { not are_apart(group, other) }
  }
}

// Every replica is free. Returns none if even those aren't enough for the rival.
fn Split.start(rival: Compiled) -> Split? {
  Split.of(BitSet.new(), BitSet.new().complement(rival.width), rival.formula)
}

// Returns none if the free replicas aren't enough for the rival.
fn Split.of(take taken: BitSet, take free: BitSet, rival: Formula) -> Split? {
  claim if result is some(split) {
    split.taken == old taken and split.free == old free and holds(rival, split.free)
  }

  claim if result is none {
    every other: BitSet {
      if is_within(other, old free) { not holds(rival, other) }
    }
  }

  prove every other: BitSet {
    if is_within(other, free) and holds(rival, other) { holds(rival, free) }
  } by {
    more_members_hold(rival, other, free)
  }

  if rival.is_met_by(free) { Split { taken, free } } else { none }
}

fn Split.taking(self, number: Size, rival: Formula) -> Split? {
  proved require @leaves_room(rival)
  claim if result is some(next) {
    next.leaves_room(rival) and every other: Int {
      next.taken.has(other) == (other == number or @taken.has(other))
    }
  }

  claim every group: BitSet {
    if group.has(number)
        and (result is none or result is some(next) and blocks(group, rival, next.free)) {
      blocks(group, rival, @free)
    }
  }

  var taken = copy @taken, free = copy @free
  taken.add(number)
  free.remove(number)
  Split.of(taken, free, rival)
}
