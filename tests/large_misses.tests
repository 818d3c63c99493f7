// Rules that miss each other, but have too many groups for the search to reach a pair.

import quorum { Miss, Replica, Rule, Setup, majority, replicas, tune }
import ./model { is_minimal_pair }
import ./systems { tree }

// The steps are cut to keep these quick. test/misses.stet has the same rules with the default.
fn limited(reads: Rule, writes: Rule, max_group_size: Size?) -> Setup {
  members = Rule.all_of([reads, writes]).names().map(name => Replica { name, capacity: 1000 })
  Setup { replicas: members, reads, writes, read_share: 0.9, max_group_size, max_steps: 10_000 }
}

const extras: List<Text> = ["x1", "x2", "x3", "x4", "x5", "x6", "x7"]

test "reads that may go to a tree's root alone are refused with a pair, in either order" {
  parts: List<Rule> = [tree(1, 6), :replica("t1")]
  setup = limited(:any_of(each(parts, parts.reversed())), tree(1, 6), 6)
  expect tune(setup) fails :groups_miss(miss)
    and is_minimal_pair(miss, setup)
    and miss.read_group == ["t1"]
}

test "a listed write group is paired with a read group that's over the limit" {
  setup = limited(:any_of([tree(1, 6), :all_of(replicas(extras))]), tree(1, 6), 6)
  expect tune(setup) fails :groups_miss(miss)
    and is_minimal_pair(miss, setup)
    and miss.read_group == extras
}

test "a listed read group is paired with a side that has no group within the limit" {
  most = majority(replicas(List.filled_by(25, i => "n{i + 1}")))
  setup = limited(:any_of([most, :replica("x")]), most, 1)
  expect tune(setup) fails :groups_miss(miss)
    and is_minimal_pair(miss, setup)
    and miss.read_group == ["x"]
    and miss.write_group.size == 13

  // With no limit, neither side can be listed.
  expect tune(Setup { ..setup, max_group_size: none }) fails :too_many_steps(10_000)
}

test "a listed write group is paired with a side that can't be listed" {
  crowd = replicas(List.filled_by(25, i => "n{i + 1}"))
  reads: Rule = :any_of([:all_of([majority(crowd), :replica("y")]), :replica("x")])
  setup = limited(reads, :any_of([:at_least(15, crowd), :replica("y")]), 14)
  expect reads.minimal_groups(14, setup.max_steps) fails :too_many_steps(_)
  expect tune(setup) fails :groups_miss(miss)
    and miss == Miss { read_group: ["x"], write_group: ["y"] }
}

test "there's no plan when only groups over the limit miss each other" {
  reads: Rule = :any_of([tree(1, 6), :all_of(replicas(["t1"] + extras))])
  expect tune(limited(reads, tree(1, 6), 6)) fails :too_many_steps(10_000)
}
