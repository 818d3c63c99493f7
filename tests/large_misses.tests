// Rules that miss each other, but have too many groups for the search to reach a pair.

import quorum { Miss, Rule, Setup, find_miss, majority, replicas, tune }
import ./fixtures { even_setup, numbered, tree, usual_setup }
import ./generated { Sketch }
import ./model { is_minimal_pair, names }
import ./systems { dual }

// The steps are cut to keep these quick. test/misses.stet has the same rules with the default.
const few_steps = 10_000

const extras: List<Text> = numbered(7, "x")

test "reads that may go to a tree's root alone are refused with a pair, in either order" {
  parts: List<Rule> = [tree(1, 6), :replica("t1")]
  reads: Rule = :any_of(each(parts, parts.reversed()))
  setup = usual_setup(reads, tree(1, 6), max_group_size: 6, max_steps: few_steps)
  expect tune(setup) fails :groups_miss(miss)
    and is_minimal_pair(miss, setup)
    and miss.read_group == ["t1"]
}

test "a listed write group is paired with a read group that's over the limit" {
  reads: Rule = :any_of([tree(1, 6), :all_of(replicas(extras))])
  setup = usual_setup(reads, tree(1, 6), max_group_size: 6, max_steps: few_steps)
  expect tune(setup) fails :groups_miss(miss)
    and is_minimal_pair(miss, setup)
    and miss.read_group == extras
}

test "a listed read group is paired with a side that has no group within the limit" {
  most = majority(replicas(numbered(25)))
  setup = usual_setup(:any_of([most, :replica("x")]), most, max_group_size: 1, max_steps: few_steps)
  expect tune(setup) fails :groups_miss(miss)
    and is_minimal_pair(miss, setup)
    and miss.read_group == ["x"]
    and miss.write_group.size == 13

  // With no limit, neither side can be listed.
  expect tune(Setup { ..setup, max_group_size: none }) fails :too_many_steps(few_steps)
}

test "a listed write group is paired with a side that can't be listed" {
  crowd = replicas(numbered(25))
  reads: Rule = :any_of([:all_of([majority(crowd), :replica("y")]), :replica("x")])
  writes: Rule = :any_of([:at_least(15, crowd), :replica("y")])
  setup = usual_setup(reads, writes, max_group_size: 14, max_steps: few_steps)
  expect reads.minimal_groups(14, setup.max_steps) fails :too_many_steps(_)
  expect tune(setup) fails :groups_miss(miss)
    and miss == Miss { read_group: ["x"], write_group: ["y"] }
}

test "there's no plan when only groups over the limit miss each other" {
  reads: Rule = :any_of([tree(1, 6), :all_of(replicas(["t1"] + extras))])
  setup = usual_setup(reads, tree(1, 6), max_group_size: 6, max_steps: few_steps)
  expect tune(setup) fails :too_many_steps(few_steps)
}

// Returns the least `max_steps` with which the rule can be listed.
fn steps_to_list(rule: Rule, limit: Size?) -> Size {
  var too_few = 0, enough: Size = 1 << 20
  while enough - too_few > 1 {
    middle = Size((too_few + enough) / 2)
    if can_list(rule, limit, middle) { enough = middle } else { too_few = middle }
  }

  enough
}

fn can_list(rule: Rule, limit: Size?, max_steps: Size) -> Bool {
  _ = rule.minimal_groups(limit, max_steps) catch _ { return false }
  true
}

// Small rules stand in for large ones here, by having few steps. One side gets just enough to be
// listed, and the other may or may not fit.
test "tune gives a pair whenever a group that can be listed misses, and else what the search gave" (
  a: Sketch,
  b: Sketch,
  seed: u32,
) {
  // The write rule overlaps the first part, so the search has to get through that to find a pair.
  safe = Sketch.tangled(seed).rule()
  (reads, writes) = (Rule.any_of([safe, a.rule()]), Rule.all_of([dual(safe), b.rule()]))
  limit: Size? = each(none, some(1), some(2), some(3))
  max_steps = steps_to_list(each(reads, writes), limit)
  setup = Setup { ..even_setup(reads, writes), max_group_size: limit, max_steps }

  found = find_miss(reads, writes, max_steps) catch _ {
    if has_listed_miss(reads, writes, setup) or has_listed_miss(writes, reads, setup) {
      expect tune(setup) fails :groups_miss(miss) and is_minimal_pair(miss, setup)
    } else {
      expect tune(setup) fails :too_many_steps(max_steps)
    }

    return
  }

  if found is some(first) { expect tune(setup) fails :groups_miss(first) }
}

fn has_listed_miss(rule: Rule, rival: Rule, setup: Setup) -> Bool {
  listed = rule.minimal_groups(setup.max_group_size, setup.max_steps) catch _ { return false }
  listed.any(group => rival.is_met_by(names.filter(name => not group.has(name))))
}
