// How much each replica can serve on one side. Draws go by this where tuning gives them no lead.

import bitset { BitSet }
import ./formula { Formula }

// `levels` has each different capacity, from the least up.
pub type Capacities { by_number: List<Int>, levels: List<Int> }

pub fn Capacities.new(take by_number: List<Int>) -> Capacities {
  var levels = by_number.sorted()
  levels.dedup()
  Capacities { by_number, levels }
}

// Returns the least capacity among the group's members that aren't `ignored`. Groups that have no
// such member all get the same.
pub fn Capacities.slowest(self, group: BitSet, ignored: BitSet) -> Int {
  var least = Int.max_value()
  for member in group.iter() {
    if not ignored.has(member) { least = min(least, @by_number[member]) }
  }

  least
}

// Returns the most that `slowest` can give for a group that's up and meets the formula. That's the
// highest level at which the formula is still met when every slower replica is left out. Leaving
// out more never helps, so a binary search finds it. If no group is up, it's the lowest level.
pub fn Capacities.ceiling(self, formula: Formula, down: BitSet) -> Int {
  @levels[@levels[1..].partition_point(level => formula.is_met_by(@up_from(level, down)))]
}

// Returns the replicas that are up, and have at least this capacity.
fn Capacities.up_from(self, level: Int, down: BitSet) -> BitSet {
  var fast = BitSet.new()
  for number, capacity in @by_number {
    if capacity >= level and not down.has(number) { fast.add(number) }
  }

  fast
}
