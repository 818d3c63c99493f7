// Rules with few groups, which mustn't be refused for taking too many steps.

import quorum { Rule, find_miss, majority, replicas, tune }
import ./model { even_setup, is_near, names }

// Returns a part for each vote. The first weight is a's, the second is b's, and so on.
fn votes(weights: [Size]) -> List<Rule> {
  var parts = List<Rule>()
  for at, weight in weights { parts += List.filled(weight, Rule.replica(names[at])) }
  parts
}

test "five replicas with 10 to 50 votes each are tuned" {
  rule = majority(votes([10, 20, 30, 40, 50]))
  plan = tune(even_setup(rule, rule))
  expect plan.groups(:write).map(group => group.members.join("")).sorted()
    == ["abe", "acd", "bcd", "ce", "de"]

  // With prices of 1, 1, 2, 2 and 3, each of those groups costs five of the nine.
  expect is_near(plan.report().peak_load, 5.0 / 9.0)
}

test "the pair that misses is found among many votes" {
  reads: Rule = :any_of([majority(votes([30, 30, 30, 30, 30])), :replica("f")])
  miss = try find_miss(reads, majority(replicas(names[..5])), max_steps: 100_000)
  expect miss.read_group == ["f"] and miss.write_group.size == 3
}
