// How often to pick each of one side's groups.

import ./balance { Weight }
import ./probability { Probability, is_distribution, normalize }

// `probabilities` has one for each group.
pub type Odds { pub readonly probabilities: List<Probability> }
  claim is_distribution(@probabilities)

pub fn Odds.new(group_count: Size, weights: [Weight]) -> Odds {
  claim result.probabilities.size == group_count

  var amounts = List.filled(group_count, 0.0)
  for weight in weights { amounts[weight.group] += weight.amount }
  Odds { probabilities: normalize(amounts) }
}
