// A slow, plain model of what rules mean, which goes through every group of six replicas.

import quorum { Miss, Rule, Setup, Side }

pub const names: List<Text> = ["a", "b", "c", "d", "e", "f"]

// Returns the names whose bits are set.
pub fn group_of(bits: Int) -> List<Text> {
  var group = List<Text>()
  for at, name in names {
    if (bits >> at) & 1 == 1 { group.push(name) }
  }

  group
}

pub fn all_groups() -> List<List<Text>> { List.filled_by(1 << names.size, bits => group_of(bits)) }

pub fn is_minimal(group: [Text], rule: Rule) -> Bool {
  rule.is_met_by(group)
    and group.all(dropped => not rule.is_met_by(group.filter(name => name != dropped)))
}

// Whether the groups share no member, and each satisfies its rule with no member to spare.
pub fn is_minimal_pair(miss: Miss, setup: Setup) -> Bool {
  is_minimal(miss.read_group, setup.reads)
    and is_minimal(miss.write_group, setup.writes)
    and not miss.read_group.any(name => miss.write_group.has(name))
}

// Returns the least capacity for this side among these replicas, or 1 if there are none.
pub fn slowest(setup: Setup, side: Side, members: [Text]) -> F64 {
  capacities = setup.replicas.filter(replica => members.has(replica.name)).map(replica => {
    if side is :read { replica.capacity } else { replica.write_capacity else replica.capacity }
  })

  F64(capacities.min() else 1)
}

pub fn smallest_size(rule: Rule) -> Size {
  sizes = all_groups().filter(group => rule.is_met_by(group)).map(group => group.size)
  sizes.min() else panic("some group meets the rule")
}
