// The groups that a listing has found so far.

import bitset { BitSet }
import ./formula { are_same }

// `keys` has the members of each group that `add_once` was given. A BitSet's own key is smaller,
// but proofs know nothing about it.
pub data Found { groups: List<BitSet> = [], keys: Set<List<Size>> = Set() }

pub spec fn are_distinct(groups: [BitSet]) -> Bool {
  every at, group in groups {
    every before in 0..at { not are_same(groups[before], group) }
  }
}

pub spec fn has_same(groups: [BitSet], wanted: BitSet) -> Bool {
  any group in groups { are_same(group, wanted) }
}

pub spec fn Found.is_indexed(self) -> Bool {
  are_distinct(@groups) and every key: List<Size> {
    @keys.has(key) == any group in @groups { spells(key, group) }
  }
}

// The key has the group's members in ascending order.
spec fn spells(key: [Size], group: BitSet) -> Bool {
  (every i in 1..key.size { key[i - 1] < key[i] })
    and (every number in key { group.has(number) })
    and every number: Int {
      if group.has(number) {
        any listed in key { listed == number }
      }
    }
}

pub fn Found.add_once(edit self, take group: BitSet) {
  proved require @is_indexed()
  claim @is_indexed()
  claim if has_same(old @groups, old group) {
    identical(@groups, old @groups)
  } else {
    identical(@groups, old @groups + [old group])
  }

  key = group.list()
  prove every other: List<Size> {
    if spells(other, group) { other == key }
  } by {
    same_members_sorted(other, key, (a, b) => a < b)
  }

  if @keys.add(key) { @groups.push(group) }
}
