import quorum { Replica, Rule, Setup, majority, replicas, tune }
import random
import ./counts { count_draws, count_with }
import ./fixtures { even_setup, numbered, usual_setup }
import ./generated { Cluster }
import ./model { group_of, names }
import ./readings { is_near }
import ./systems { is_best, random_setup }

test "the loads follow from the listed probabilities, and reach the bound" (cluster: Cluster) {
  setup = cluster.setup()
  plan = tune(setup)
  report = plan.report()
  for at, replica in setup.replicas {
    write_capacity = replica.write_capacity else replica.capacity
    var load = 0.0
    for group in plan.groups(:read).filter(group => group.members.has(replica.name)) {
      load += setup.read_share * F64(group.probability) / F64(replica.capacity)
    }

    for group in plan.groups(:write).filter(group => group.members.has(replica.name)) {
      load += (1.0 - setup.read_share) * F64(group.probability) / F64(write_capacity)
    }

    expect report.replicas[at].name == replica.name and is_near(report.replicas[at].load, load)
  }

  expect report.replicas.map(replica => replica.load).max_by(load => load) == report.peak_load
  expect 0.0 <= report.possible_improvement() < 1e-9
}

test "the chances are how often a replica is drawn, whoever is down" (cluster: Cluster, pick: u8) {
  plan = tune(cluster.setup())
  down = group_of(Int(pick & (pick >> 2)))
  report = plan.report(down) catch :too_many_down(_) | :over_size_limit(_) { return }
  expect report.lower_bound <= report.peak_load

  var rng = random.new(1)
  reads = count_draws(2000, () => plan.draw(:read, down, edit rng))
  writes = count_draws(2000, () => plan.draw(:write, down, edit rng))

  // This allows for over five standard deviations.
  for replica in report.replicas {
    expect (F64(count_with(replica.name, reads)) / 2000.0 - replica.read_chance).abs() < 0.06
    expect (F64(count_with(replica.name, writes)) / 2000.0 - replica.write_chance).abs() < 0.06
  }
}

fn has_best_load(setup: Setup, load: F64) -> Bool {
  report = tune(setup).report()
  is_near(report.peak_load, load) and is_near(report.lower_bound, load)
}

// By symmetry, the best load of majorities, a grid or the Fano plane is the mean size of a group
// over the number of replicas.
test "majorities have their known load" {
  count = each(1..=11)
  rule = majority(replicas(numbered(count)))
  expect has_best_load(even_setup(rule, rule), F64(count / 2 + 1) / F64(count))
}

// Each side has 6,435 groups, and all of the first 3,432 have the first replica.
test "majorities of 15 serve 1,875 requests if each replica serves 1,000" {
  rule = majority(replicas(numbered(15)))
  expect has_best_load(Setup { ..usual_setup(rule), read_share: 0.5 }, 1.0 / 1875.0)
}

test "nested rules over 8 to 16 replicas reach the load that a formula gives" (seed: u32) {
  var rng = random.new(seed)
  setup = random_setup(Size(rng.between(8, 16)), edit rng)
  expect is_best(tune(setup), setup, [])
}

test "a grid of rows and columns has its known load" {
  cells = numbered(15)
  rows = List.filled_by(3, row => Rule.all_of(replicas(cells[5 * row..5 * row + 5])))
  columns =
    List.filled_by(5, at => Rule.all_of(replicas([cells[at], cells[at + 5], cells[at + 10]])))
  setup = Setup { ..even_setup(:any_of(rows), :any_of(columns)), read_share: 0.9 }
  expect has_best_load(setup, 0.9 / 3.0 + 0.1 / 5.0)
}

test "the Fano plane has its known load" {
  points = numbered(7)
  lines: Rule = :any_of(List.filled_by(7, i => {
    Rule.all_of(replicas([points[i], points[(i + 1) % 7], points[(i + 3) % 7]]))
  }))

  expect has_best_load(even_setup(lines, lines), 3.0 / 7.0)
}

// Naor and Wool give (n - 1) / (2n - 3) for a hub that pairs with any other, or all the others.
test "the wheel has its known load, and a higher one without its large group" {
  rim = replicas(numbered(5))
  wheel: Rule = :any_of([:all_of([:replica("hub"), :any_of(rim)]), :all_of(rim)])
  expect has_best_load(even_setup(wheel, wheel), 5.0 / 9.0)
  expect has_best_load(Setup { ..even_setup(wheel, wheel), max_group_size: 2 }, 1.0)
}

test "capacities at both ends of their range still balance" {
  rule = majority(replicas(["a", "b", "c"]))
  capacities = [each(1, Int.max_value()), each(1, 1_000_000, Int.max_value()), each(1, 1 << 40)]
  setup = Setup {
    replicas: List.filled_by(3, i => Replica { name: names[i], capacity: capacities[i] }),
    reads: rule,
    writes: rule,
    read_share: each(0.0, 5e-324, 0.5, 1.0),
  }

  expect 0.0 <= tune(setup).report().possible_improvement() < 1e-6
}

test "a report says how many requests fit, and fails where a draw would" {
  plan = tune(even_setup(:any_of(replicas(["a", "b"])), :all_of(replicas(["a", "b"]))))
  expect is_near(plan.report().max_requests(), 4.0 / 3.0)
  expect plan.report(["a"]) fails :too_many_down(:write)
}

test "when every favored group is down, the loads come from all the thousands that are up" {
  names_of_15 = numbered(15)
  rule = majority(replicas(names_of_15))
  var plan = tune(even_setup(rule, rule))
  plan.retune(names_of_15[8..])
  for replica in plan.report(["n0"]).replicas {
    chance = if replica.name == "n0" { 0.0 } else { 8.0 / 14.0 }
    expect [replica.read_chance, replica.write_chance, replica.load].all(x => is_near(x, chance))
  }
}
