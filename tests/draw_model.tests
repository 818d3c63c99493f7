// How often draws pick each group in generated setups, and what the report says of that, against a
// model that only uses names, capacities and the plan's listings.

import math
import quorum { Plan, Setup, Side, tune }
import random
import ./counts { expect_chances }
import ./generated { Cluster }
import ./model { all_groups, names, slowest }
import ./readings { is_near }

// Returns each listed group that's up, with its chance.
fn chances(plan: Plan, setup: Setup, side: Side, down: [Text]) -> List<(List<Text>, F64)> {
  listed = plan.groups_when_down(side, down)
  up = listed.filter(group => not group.members.any(name => down.has(name)))
  weights = if up.any(group => group.probability > 0) {
    up.map(group => F64(group.probability))
  } else {
    up.map(group => slowest(setup, side, group.members))
  }

  List.filled_by(up.size, at => (up[at].members, weights[at] / math.sum(weights)))
}

fn chance_of(name: Text, groups: [(List<Text>, F64)]) -> F64 {
  math.sum(groups.map(((members, chance)) => if members.has(name) { chance } else { 0.0 }))
}

// The capacities are as generated, or so large that two don't add up in an Int.
fn scaled_setup(cluster: Cluster, is_huge: Bool) -> Setup {
  factor = if is_huge { Int.max_value() / 256 } else { 1 }
  var setup = cluster.setup()
  for edit replica in setup.replicas {
    replica.capacity *= factor
    replica.write_capacity = replica.write_capacity.map(capacity => capacity * factor)
  }

  setup
}

// Retunes for all but one group of each side, so that most outages leave only groups with zero.
fn narrow_plan(setup: Setup, edit rng: random.Rng) -> Plan {
  var plan = tune(setup)
  used = Side.all.flat_map(side => plan.draw(side, [], edit rng))
  plan.retune(names.filter(name => not used.has(name)))
  plan
}

test "whoever is down, a report has the model's chances" (
  cluster: Cluster,
  is_huge: Bool,
  seed: u8,
) {
  var rng = random.new(seed)
  setup = scaled_setup(cluster, is_huge)
  plan = narrow_plan(setup, edit rng)
  for down in all_groups() {
    (reads, writes) = (chances(plan, setup, :read, down), chances(plan, setup, :write, down))
    if reads.is_empty() or writes.is_empty() { continue }
    for replica in plan.report(down).replicas {
      expect is_near(replica.read_chance, chance_of(replica.name, reads))
      expect is_near(replica.write_chance, chance_of(replica.name, writes))
    }
  }
}

test "draws come as often as the model says" (
  cluster: Cluster,
  is_huge: Bool,
  side: Side,
  seed: u8,
) {
  var rng = random.new(seed)
  setup = scaled_setup(cluster, is_huge)
  plan = narrow_plan(setup, edit rng)
  for name in plan.draw(side, [], edit rng) {
    expected = Map.of_pairs(chances(plan, setup, side, [name]))
    expect_chances(expected, () => plan.draw(side, [name], edit rng))
  }
}
