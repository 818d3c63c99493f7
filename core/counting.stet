// Shows that two rules overlap by counting their parts, with no search.

import ../quorum { Rule, always_overlap, overlap, satisfies }

// Whether the rules need more parts between them than two separate groups could meet. It pairs the
// parts by position, which settles most rules that are laid out alike, however many groups they
// have. False only means that it can't tell.
pub fn overlap_by_counting(first: Rule, second: Rule) -> Bool {
  claim if result { always_overlap(first, second) }

  if first is :replica(one) and second is :replica(other) { return one == other }
  (need, parts) = threshold_of(first) else return false
  (rival_need, rivals) = threshold_of(second) else return false
  if parts.size != rivals.size { return false }

  var most_met = 0
  for at, part in parts {
    invariant every a: List<Text> {
      every b: List<Text> {
        if not overlap(a, b) {
          parts[..at].count(each => satisfies(a, each))
              + rivals[..at].count(each => satisfies(b, each))
            <= most_met
        }
      }
    }

    most_met += if overlap_by_counting(part, rivals[at]) { 1 } else { 2 }
  }

  i128(need) + rival_need > most_met
}

// Returns how many of its parts the rule needs, and the parts, or none if it's just a replica.
fn threshold_of(rule: Rule) -> (Int, [Rule])? {
  match rule {
    :replica(_) => none
    :all_of(parts) => (parts.size, parts)
    :any_of(parts) => (1, parts)
    :at_least(need, parts) => (need, parts)
  }
}
