// A rule as the listing and the check for a miss take it. Both have quicker ways for a rule that
// only counts votes, and this is the one place that decides whether it does.

import ./formula { Formula }
import ./tally { Tally, is_count_of }

// `width` is the number of replicas, and `votes` is none if the formula does more than count votes.
pub type Compiled {
  pub readonly formula: Formula,
  pub readonly width: Size,
  pub readonly votes: Tally?,
}
  claim if @votes is some(tally) {
    tally.voters.size == @width and is_count_of(@formula, tally.need, tally.voters)
  }

pub fn Compiled.new(take formula: Formula, width: Size) -> Compiled {
  votes = Tally.of(formula, width)
  Compiled { formula, width, votes }
}
