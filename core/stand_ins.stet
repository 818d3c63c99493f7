// Finds the listed groups that a redraw chooses from.

import bitset { BitSet }
import ./formula { are_apart }

// Returns the positions of the groups that are up, and closest to the earlier group. `kept` has
// those of its members that are up, and `earlier_size` counts them all.
pub fn closest_groups(groups: [BitSet], kept: BitSet, earlier_size: Size, down: BitSet) -> BitSet {
  claim every at: Int {
    if result.has(at) { 0 <= at < groups.size and are_apart(groups[at], down) }
  }

  claim (any at in 0..groups.size { result.has(at) })
    or every group in groups { group.has_any(down) }

  var closest = BitSet.new(), least = Int.max_value()
  for at, group in groups {
    invariant (any done in 0..at { closest.has(done) })
      or least == Int.max_value() and every done in groups[..at] { done.has_any(down) }

    if group.has_any(down) { continue }
    distance = distance_to(group, kept, earlier_size)
    if distance < least {
      closest.clear()
      least = distance
    }

    if distance == least { closest.add(at) }
  }

  closest
}

// A group that only swaps each member that's down for one stand-in comes before all others. There
// may be none, and then the fewer stand-ins a group needs, the closer it is.
fn distance_to(group: BitSet, kept: BitSet, earlier_size: Size) -> Int {
  size = group.count()
  if size == earlier_size and group.has_all(kept) { -1 } else { size - group.count_shared(kept) }
}
