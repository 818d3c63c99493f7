// How large a group is, and how large one will have to be.

import bitset { BitSet }
import ./formula { Formula, holds, is_within, mentions }
import ./search { Goal, meets, meets_all, mentions_in, mentions_left }

// Proofs don't know what a BitSet's `count` gives, so they count the members below some width.
pub spec fn size_below(group: BitSet, width: Size) -> Int {
  claim result >= 0

  if width <= 0 { 0 } else { size_below(group, width - 1) + Int(group.has(width - 1)) }
}

pub spec fn is_below(group: BitSet, width: Int) -> Bool {
  every number: Int {
    if group.has(number) { 0 <= number < width }
  }
}

pub spec fn fits(group: BitSet, width: Size, limit: Size?) -> Bool {
  if limit is some(most) { size_below(group, width) <= most }
}

pub spec fn is_size_of(size: Int, group: BitSet, width: Size) -> Bool {
  if is_below(group, width) {
    size_below(group, width) == size
  } else {
    size_below(group, width) <= size
  }
}

// No replica that's outside `repeated` has been taken and is still to come, or is to come twice.
pub spec fn shares_only(repeated: BitSet, taken: BitSet, parts: [Formula], later: [Goal]) -> Bool {
  every number: Int {
    repeated.has(number) or Int(taken.has(number)) + mentions_left(parts, later, number) <= 1
  }
}

// Returns a lower bound on the members that meeting these goals would add to a group. A repeated
// replica doesn't count, since another part may pay for it.
pub fn fewest_to_finish(need: Int, parts: [Formula], later: [Goal], repeated: BitSet) -> Int {
  claim result >= 0
  claim every group: BitSet {
    every width: Size {
      if is_below(group, width) and meets(group, need, parts) and meets_all(group, later) {
        result <= own_left(parts, later, group, repeated, width)
      }
    }
  }

  var fewest = fewest_new(need, parts, repeated)
  for at, goal in later {
    invariant every group: BitSet {
      every width: Size {
        if is_below(group, width) and meets(group, need, parts) and meets_all(group, later) {
          fewest <= own_left(parts, later[..at], group, repeated, width)
        }
      }
    }

    fewest += fewest_new(goal.need, goal.parts, repeated)
  }

  fewest
}

fn fewest_new(need: Int, parts: [Formula], repeated: BitSet) -> Int {
  claim result >= 0
  claim every group: BitSet {
    every width: Size {
      if is_below(group, width) and meets(group, need, parts) {
        result <= own_in(parts, group, repeated, width)
      }
    }
  }

  if need <= 0 { return 0 }
  var counts = List<Int>()
  for at, part in parts {
    invariant counts.size == at and every count in counts { count >= 0 }
    invariant every group: BitSet {
      every width: Size {
        every i in 0..at {
          if is_below(group, width) and holds(parts[i], group) {
            counts[i] <= own(parts[i], group, repeated, width)
          }
        }
      }
    }

    counts.push(match part {
      :member(number) => Int(not repeated.has(number))
      :threshold(inner_need, inner) => fewest_new(inner_need, inner, repeated)
    })
  }

  spec by_part = counts
  counts.sort()
  fewest = counts.first_items(need).sum()
  prove every group: BitSet {
    every width: Size {
      if is_below(group, width) and meets(group, need, parts) {
        fewest <= own_in(parts, group, repeated, width)
      }
    }
  } by {
    spec bar = counts[need - 1]
    least_by_shortfall(counts, need)
    permutation_sum(counts, by_part, count => max(bar - count, 0))
    met_by_shortfall(parts, by_part, group, repeated, width, bar)
  }

  fewest
}

// How many times the formula names a member of the group that's below `width` and isn't repeated.
spec fn own(formula: Formula, group: BitSet, repeated: BitSet, width: Int) -> Int {
  claim result >= 0

  match formula {
    :member(number) => Int(number < width and group.has(number) and not repeated.has(number))
    :threshold(_, parts) => parts.sum(part => own(part, group, repeated, width))
  }
}

spec fn own_in(parts: [Formula], group: BitSet, repeated: BitSet, width: Int) -> Int {
  claim result >= 0

  parts.sum(part => own(part, group, repeated, width))
}

pub spec fn own_left(
  parts: [Formula],
  later: [Goal],
  group: BitSet,
  repeated: BitSet,
  width: Int,
) -> Int {
  own_in(parts, group, repeated, width)
    + later.sum(goal => own_in(goal.parts, group, repeated, width))
}

// How far the counts fall short of the bar, in all. Unlike "the least few", this doesn't depend on
// their order, so it carries a bound from the sorted counts over to the parts.
spec fn shortfall(counts: [Int], bar: Int) -> Int { counts.sum(count => max(bar - count, 0)) }

proof fn least_by_shortfall(counts: [Int], need: Int) {
  require 0 < need <= counts.size
  require every i in 0..counts.size {
    every j in 0..i { counts[j] <= counts[i] }
  }

  claim counts[..need].sum() == need * counts[need - 1] - shortfall(counts, counts[need - 1])

  spec bar = counts[need - 1]
  prove every n in 0..=need { counts[..n].sum() + shortfall(counts[..n], bar) == n * bar }
}

proof fn met_by_shortfall(
  parts: [Formula],
  counts: [Int],
  group: BitSet,
  repeated: BitSet,
  width: Int,
  bar: Int,
) {
  require counts.size == parts.size
  require every i, part in parts {
    if holds(part, group) { counts[i] <= own(part, group, repeated, width) }
  }

  claim parts.count(part => holds(part, group)) * bar - shortfall(counts, bar)
    <= own_in(parts, group, repeated, width)

  if not parts.is_empty() {
    met_by_shortfall(
      parts[..parts.size - 1],
      counts[..counts.size - 1],
      group,
      repeated,
      width,
      bar,
    )
  }
}

proof fn own_by_width(formula: Formula, group: BitSet, repeated: BitSet, width: Size) {
  claim own(formula, group, repeated, 0) == 0
  claim own(formula, group, repeated, width + 1)
    == own(formula, group, repeated, width)
      + if group.has(width) and not repeated.has(width) { mentions(formula, width) } else { 0 }

  if formula is :threshold(_, parts) {
    prove every part in parts {
      own(part, group, repeated, 0) == 0
        and own(part, group, repeated, width + 1)
          == own(part, group, repeated, width)
            + if group.has(width) and not repeated.has(width) { mentions(part, width) } else { 0 }
    } by {
      own_by_width(part, group, repeated, width)
    }
  }
}

proof fn own_in_by_width(parts: [Formula], group: BitSet, repeated: BitSet, width: Size) {
  claim own_in(parts, group, repeated, 0) == 0
  claim own_in(parts, group, repeated, width + 1)
    == own_in(parts, group, repeated, width)
      + if group.has(width) and not repeated.has(width) { mentions_in(parts, width) } else { 0 }

  if parts.last() is some(last) {
    own_by_width(last, group, repeated, width)
    own_in_by_width(parts[..parts.size - 1], group, repeated, width)
  }
}

proof fn own_left_by_width(
  parts: [Formula],
  later: [Goal],
  group: BitSet,
  repeated: BitSet,
  width: Size,
) {
  claim own_left(parts, later, group, repeated, 0) == 0
  claim own_left(parts, later, group, repeated, width + 1)
    == own_left(parts, later, group, repeated, width)
      + if group.has(width) and not repeated.has(width) {
        mentions_left(parts, later, width)
      } else {
        0
      }

  if later.last() is some(last) {
    own_in_by_width(last.parts, group, repeated, width)
    own_left_by_width(parts, later[..later.size - 1], group, repeated, width)
  } else {
    own_in_by_width(parts, group, repeated, width)
  }
}

// No member of a group is counted twice, by what's taken and by the parts that are left.
pub proof fn own_are_new(
  taken: BitSet,
  parts: [Formula],
  later: [Goal],
  group: BitSet,
  repeated: BitSet,
  width: Size,
) {
  require is_within(taken, group), shares_only(repeated, taken, parts, later)
  claim size_below(taken, width) + own_left(parts, later, group, repeated, width)
    <= size_below(group, width)

  if width == 0 {
    own_left_by_width(parts, later, group, repeated, 0)
  } else {
    own_are_new(taken, parts, later, group, repeated, width - 1)
    own_left_by_width(parts, later, group, repeated, width - 1)
  }
}

pub proof fn part_is_smaller(small: BitSet, large: BitSet, width: Size) {
  require is_within(small, large)
  claim size_below(small, width) <= size_below(large, width)
  claim if size_below(small, width) == size_below(large, width) {
    every number in 0..width { small.has(number) == large.has(number) }
  }
}

pub proof fn one_more(before: BitSet, after: BitSet, added: Size, width: Size) {
  require not before.has(added)
  require every number: Int { after.has(number) == (number == added or before.has(number)) }
  claim size_below(after, width) == size_below(before, width) + Int(added < width)
}

pub proof fn none_has_no_size(nobody: BitSet, width: Size) {
  require every number: Int { not nobody.has(number) }
  claim size_below(nobody, width) == 0
}
