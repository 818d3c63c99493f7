// Rules with few groups, which mustn't be refused for taking too many steps.

import quorum { Rule, Setup, Side, find_miss, majority, replicas, tune }
import random
import ./fixtures { ballots, even_setup, numbered, tree, usual_setup }
import ./generated { Cluster, Sketch }
import ./model { all_groups, is_minimal }
import ./readings { is_near }
import ./systems { dual, random_rule }

test "five replicas with 10 to 50 votes each are tuned" {
  rule = majority(ballots([10, 20, 30, 40, 50]))
  plan = tune(even_setup(rule, rule))
  expect plan.groups(:write).map(group => group.members.join(" ")).sorted()
    == ["n0 n1 n4", "n0 n2 n3", "n1 n2 n3", "n2 n4", "n3 n4"]

  // With prices of 1, 1, 2, 2 and 3, each of those groups costs five of the nine.
  expect is_near(plan.report().peak_load, 5.0 / 9.0)
}

test "the pair that misses is found among many votes" {
  reads: Rule = :any_of([majority(ballots([30, 30, 30, 30, 30])), :replica("f")])
  miss = try find_miss(reads, majority(replicas(numbered(5))), max_steps: 100_000)
  expect miss.read_group == ["f"] and miss.write_group.size == 3
}

// Returns a rule that means the same, but has several copies of each part, in any order.
fn padded(rule: Rule, most_copies: Int, edit rng: random.Rng) -> Rule {
  (need, parts) = match rule {
    :replica(name) => return :replica(name)
    :all_of(parts) => (parts.size, parts)
    :any_of(parts) => (1, parts)
    :at_least(need, parts) => (need, parts)
  }

  copies = rng.between(1, most_copies)
  var all = List<Rule>()
  for part in parts {
    for _ in 0..copies { all.push(padded(part, max(most_copies / 2, 1), edit rng)) }
  }

  rng.shuffle(edit all)
  :at_least(need * copies - rng.below(copies), all)
}

fn length(rule: Rule) -> Int {
  match rule {
    :replica(_) => 1
    :all_of(parts) | :any_of(parts) | :at_least(_, parts) => 1 + parts.sum(part => length(part))
  }
}

// A search needn't be at one place in the rule twice with the same replicas. A place is before a
// part, or after the last of a list.
test "however often a rule repeats itself, a search needs no more steps than trying every set" (
  sketch: Sketch,
  seed: u32,
) {
  var rng = random.new(seed)
  plain = sketch.rule()
  rule = padded(plain, 5, edit rng)
  max_steps = Size((1 << rule.names().size) * (2 * length(rule) + 1))
  expect rule.minimal_groups(none, max_steps).map(group => group.sorted()).sorted()
    == all_groups().filter(group => is_minimal(group, plain)).sorted()
  expect find_miss(rule, dual(plain), max_steps) is none
}

// It has four billion groups. Those of six are the 32 paths from the root to a leaf, and the 16
// paths that stop short of a leaf's parent and take both its leaves.
test "a size limit makes a tree of 63 replicas small enough to tune" {
  plan = tune(usual_setup(tree(1, 6), max_group_size: 6))
  expect plan.groups(:read).size == 48 and plan.groups(:write).size == 48
  expect is_near(plan.report().max_requests(), 1000.0)
}

// Each side needs two of a small rule, a leader and a crowd. The crowd's groups are all too large.
test "a crowd over the size limit costs no steps, if both rules are laid out alike" (
  cluster: Cluster,
  seed: u32,
) {
  var rng = random.new(seed)
  small = cluster.setup()
  parts = List.filled_by(rng.between(15, 40), zone => {
    random_rule(numbered(Size(rng.between(1, 8)), "z{zone}-"), edit rng)
  })

  crowd = majority(parts)
  reads: Rule = :at_least(2, [small.reads, :replica("leader"), crowd])
  writes: Rule = :at_least(2, [small.writes, :replica("leader"), dual(crowd)])
  plan = tune(Setup { ..even_setup(reads, writes), max_group_size: 7, max_steps: 20_000 })
  for (side, rule) in [(Side.read, small.reads), (Side.write, small.writes)] {
    minimal = all_groups().filter(group => is_minimal(group, rule))
    expect plan.groups(side).map(group => group.members).sorted()
      == minimal.map(group => group + ["leader"]).sorted()
  }
}
