// Redraws in generated setups, against a model that only uses names and the plan's listings.

import math
import quorum { Group, Plan, Setup, Side, outages_up_to, tune }
import random
import ./counts { expect_chances }
import ./generated { Cluster }
import ./model { all_groups, group_of, names, slowest }

// Returns a plan that's prepared for each single outage that it can survive.
fn prepared_plan(cluster: Cluster) -> Plan {
  plain = tune(cluster.setup())
  outages = outages_up_to(1, names).filter(outage => {
    Side.all.all(side => plain.groups(side).any(group => not group.members.has(outage[0])))
  })

  tune(Setup { ..cluster.setup(), outages })
}

fn without(group: [Text], others: [Text]) -> List<Text> {
  group.filter(name => not others.has(name))
}

// Returns the listed groups that are one-for-one swaps, or else those with the fewest stand-ins.
fn closest(listed: [Group], group: [Text], down: [Text]) -> List<Group> {
  up = listed.filter(each => without(each.members, down) == each.members)
  lost = group.filter(name => down.has(name))
  swaps = up.filter(each => {
    without(group, each.members) == lost and without(each.members, group).size == lost.size
  })

  if not swaps.is_empty() { return swaps }
  fewest = up.map(each => without(each.members, group).size).min()
  up.filter(each => without(each.members, group).size == fewest)
}

// Returns each group that could result, with its chance. There's none if a redraw has to fail.
fn chances(
  plan: Plan,
  side: Side,
  group: [Text],
  down: [Text],
  setup: Setup,
) -> Map<List<Text>, F64> {
  var found = Map<List<Text>, F64>()
  kept = without(group, down)
  if kept == group and plan.rule(side).is_met_by(group) {
    found[kept] = 1.0
    return found
  }

  options = closest(plan.groups_when_down(side, down), group, down)
  limit = setup.max_group_size else names.size
  weights = if options.any(option => option.probability > 0) {
    options.map(option => F64(option.probability))
  } else {
    options.map(option => slowest(setup, side, without(option.members, group)))
  }

  for at, option in options {
    whole = names.filter(name => kept.has(name) or option.members.has(name))
    chance = weights[at] / math.sum(weights)
    if chance > 0.0 {
      found.get_or_insert(if whole.size <= limit { whole } else { option.members }, 0.0) += chance
    }
  }

  found
}

test "whoever is down, a redraw gives what the model allows, or fails as a draw does" (
  cluster: Cluster,
  bits: u8,
  seed: u8,
) {
  plan = prepared_plan(cluster)
  setup = cluster.setup()
  var rng = random.new(seed)
  for side in Side.all {
    listed = (try rng.choice(plan.groups(side))).members
    for group in [listed, group_of(Int(bits))] {
      for down in all_groups() {
        allowed = chances(plan, side, group, down, setup)
        redrawn = plan.redraw(
          side,
          group.reversed() + group,
          down.reversed(),
          edit rng,
        ) catch problem {
          expect allowed.is_empty()
          expect plan.draw(side, down, edit rng) fails same and same == problem
          continue
        }

        expect allowed.has(redrawn)
        expect plan.rule(side).is_met_by(redrawn) and without(redrawn, down) == redrawn
      }
    }
  }
}

test "redraws come as often as the model says" (cluster: Cluster, side: Side, seed: u8) {
  plan = prepared_plan(cluster)
  var rng = random.new(seed)
  group = plan.draw(side, [], edit rng)
  down = rng.sample(group, 1)
  expected = chances(plan, side, group, down, cluster.setup())
  expect_chances(expected, () => plan.redraw(side, group, down, edit rng))
}

// A retune for all the others leaves most groups with zero.
test "redraws come as often as the model says, once replicas that were retuned for are back" (
  cluster: Cluster,
  side: Side,
  seed: u8,
) {
  var plan = tune(cluster.setup()), rng = random.new(seed)
  used = Side.all.flat_map(each => plan.draw(each, [], edit rng))
  plan.retune(without(names, used))
  group = (try rng.choice(plan.groups(side))).members
  for name in group {
    expected = chances(plan, side, group, [name], cluster.setup())
    expect_chances(expected, () => plan.redraw(side, group, [name], edit rng))
  }
}

test "if one stand-in each would do, a redraw keeps those that are up and doesn't grow" (
  cluster: Cluster,
  side: Side,
  seed: u8,
) {
  plan = tune(cluster.setup())
  var rng = random.new(seed)
  group = plan.draw(side, [], edit rng)
  swaps =
    all_groups().filter(other => other.size == group.size and plan.rule(side).is_met_by(other))
  for down in all_groups() {
    kept = without(group, down)
    if swaps.any(swap => without(kept, swap).is_empty() and without(swap, down) == swap) {
      redrawn = plan.redraw(side, group, down, edit rng)
      expect without(kept, redrawn).is_empty() and redrawn.size <= group.size
    }
  }
}
