// Shows that two formulas overlap by counting their parts, with no search.

import bitset { BitSet }
import ./formula { Formula, are_apart, holds }

// Whether the formulas need more parts between them than two separate groups could meet. It pairs
// the parts by position, which settles most rules that are laid out alike, however many groups they
// have. False only means that it can't tell.
pub fn overlap_by_counting(first: Formula, second: Formula) -> Bool {
  claim if result {
    every a: BitSet {
      every b: BitSet {
        if holds(first, a) and holds(second, b) { not are_apart(a, b) }
      }
    }
  }

  match (first, second) {
    (:member(one), :member(other)) => one == other
    (:threshold(need, parts), :threshold(rival_need, rivals)) if parts.size == rivals.size => {
      var most_met = 0
      for at, part in parts {
        invariant every a: BitSet {
          every b: BitSet {
            if are_apart(a, b) {
              parts[..at].count(each => holds(each, a)) + rivals[..at].count(each => holds(each, b))
                <= most_met
            }
          }
        }

        most_met += if overlap_by_counting(part, rivals[at]) { 1 } else { 2 }
      }

      i128(need) + rival_need > most_met
    }
    else => false
  }
}
