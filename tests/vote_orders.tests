// Weighted votes, in whatever order they're written.

import quorum { Rule, Side, find_miss, majority, tune }
import random
import ./fixtures { ballots, numbered, shuffled_ballots, usual_setup }

// The weights are from the fewest votes up.
fn expect_in_any_order(weights: [Int], limit: Size?, group_count: Size, requests: Str) {
  var rng = random.new(1), listings = Set<List<List<Text>>>()
  for parts in [
    ballots(weights),
    ballots(weights).reversed(),
    shuffled_ballots(weights, edit rng),
  ] {
    plan = tune(usual_setup(majority(parts), names: numbered(weights.size), max_group_size: limit))
    expect plan.report().max_requests().to_fixed(2) == requests
    for side in Side.all {
      listings.add(plan.groups(side).map(group => group.members).sorted())
    }
  }

  expect listings.keys().map(groups => groups.size) == [group_count]
}

test "replicas whose votes never matter may come first" {
  few = each(18, 24)
  expect_in_any_order(List.filled(few, 1) + List.filled(3, few + 1), none, 3, "1500.00")
}

test "20 replicas with 1 to 20 votes are tuned in any order" {
  expect_in_any_order(List.filled_by(20, i => i + 1), none, 30_166, "1981.13")
}

test "24 replicas with one vote and five with 20 are tuned in any order" {
  expect_in_any_order(List.filled(24, 1) + List.filled(5, 20), none, 20_485, "1968.25")
}

test "a size limit leaves five groups of weighted votes, in any order" {
  expect_in_any_order(List.filled(30, 2) + List.filled(5, 40), 5, 5, "1250.00")
}

// Every read needs one of the first 20, and taking any of those leaves too few for a write.
test "votes that can't be listed still pass a nested rule, if their written order settles it" {
  reads: Rule = :at_least(41, ballots(List.filled(20, 1) + List.filled(20, 2)))
  writes: Rule = :all_of([:all_of(ballots(List.filled(20, 1))), :replica("leader")])
  expect reads.minimal_groups(max_steps: 1000) fails :too_many_steps(_)
  expect find_miss(reads, writes, max_steps: 1000) is none
}
