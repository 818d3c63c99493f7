import quorum {
  Plan, Probability, Replica, Rule, Setup, Side, majority, outages_up_to, replicas, tune,
}
import random
import tasks
import ./counts { count_draws, count_with }
import ./fixtures { even_setup, majorities, numbered, three_zones, usual_setup }
import ./generated { Cluster }
import ./model { all_groups, is_minimal, names }
import ./readings { is_near }

test "whoever is down, a draw gives a usable group if there is one" (cluster: Cluster, seed: u8) {
  setup = cluster.setup()
  plan = tune(setup)
  limit = setup.max_group_size else names.size
  var rng = random.new(seed)
  for (side, rule) in [(Side.read, setup.reads), (Side.write, setup.writes)] {
    minimal = all_groups().filter(group => is_minimal(group, rule))
    for down in all_groups() {
      live = minimal.filter(group => not group.any(name => down.has(name)))
      if live.is_empty() {
        expect plan.draw(side, down, edit rng) fails :too_many_down(failed) and failed == side
      } else if live.all(group => group.size > limit) {
        expect plan.draw(side, down, edit rng) fails :over_size_limit(group) and live.has(group)
      } else {
        group = plan.draw(side, down, edit rng)
        expect live.has(group) and group.size <= limit
      }
    }
  }
}

// The reads are tuned to a half, 0.3 and 0.2.
fn three_readers() -> Setup {
  Setup {
    replicas: [
      Replica { name: "a", capacity: 5 },
      Replica { name: "b", capacity: 3 },
      Replica { name: "c", capacity: 2 },
    ],
    reads: :any_of(replicas(["a", "b", "c"])),
    writes: :all_of(replicas(["a", "b", "c"])),
    read_share: 1.0,
  }
}

test "draws follow the probabilities, and the groups that are up keep their proportions" {
  plan = tune(three_readers())
  var rng = random.new(1)
  for (down, tenths) in [(List<Text>(), [5, 3, 2]), (["a", "a"], [0, 6, 4])] {
    counts = count_draws(10_000, () => plan.draw(:read, down, edit rng))
    expect ["a", "b", "c"].map(name => (count_with(name, counts) + 500) / 1000) == tenths
  }
}

test "draws from a long list follow the probabilities too, with or without an outage" {
  rule = majority(replicas(numbered(11)))
  plan = tune(even_setup(rule, rule))
  (side, down) = (each(Side.all), numbered(each(0..=2)))
  up = plan.groups(side).filter(group => not group.members.any(name => down.has(name)))
  var rng = random.new(1), total: Probability = 0
  counts = count_draws(10_000, () => plan.draw(side, down, edit rng))
  for group in up { total += group.probability }
  for group in up {
    share = F64(counts.get(group.members) else 0) / 10_000.0
    expect (share - F64(group.probability) / F64(total)).abs() < 0.025
    expect group.probability > 0 or share == 0.0
  }
}

test "a group over the size limit is offered, but not drawn" {
  reads: Rule = :any_of([:all_of(replicas(["a", "b"])), :all_of(replicas(["b", "c", "d"]))])
  plan = tune(Setup { ..even_setup(reads, :replica("b")), max_group_size: 2 })
  var rng = random.new(1)
  expect plan.draw(:read, ["a"], edit rng) fails :over_size_limit(group)
    and group == ["b", "c", "d"]
  expect plan.draw(:read, ["b"], edit rng) fails :too_many_down(:read)
}

test "a misspelled name isn't taken for a replica that's up" {
  var rng = random.new(1)
  expect tune(three_readers()).draw(:read, ["A"], edit rng) fails :unknown_replica("A")
}

test "tasks that share a plan draw and redraw what each would alone" {
  rule = majority(replicas(names))
  plan = tune(Setup { ..even_setup(rule, rule), outages: outages_up_to(each(0, 1), names) })
  together = tasks.map(names, down => draw_many(plan, down))
  expect together == names.map(down => draw_many(plan, down))
}

fn draw_many(plan: Plan, down: Text) -> List<List<Text>> {
  var rng = random.new(1), groups = List<List<Text>>()
  for _ in 0..20 {
    groups.push(plan.draw(:write, [down], edit rng))
    _ = tasks.yield_now()
    groups.push(plan.redraw(:write, names[..4], [down], edit rng))
  }

  groups
}

test "reads from any one zone outlast an outage that stops the writes to every zone" {
  plan = tune(usual_setup(:any_of(majorities(three_zones)), Rule.all_of(majorities(three_zones))))
  expect plan.groups(:read).size == 9 and plan.groups(:write).size == 27
  expect is_near(plan.report().max_requests(), 3750.0)

  var rng = random.new(1)
  down = each(three_zones)[..2]
  group = plan.draw(:read, down, edit rng)
  expect is_minimal(group, plan.rule(:read)) and not group.any(name => down.has(name))
  expect plan.draw(:write, down, edit rng) fails :too_many_down(:write)
}
