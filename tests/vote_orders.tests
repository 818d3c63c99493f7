// Weighted votes, in whatever order they're written.

import quorum { Rule, Setup, Side, Stoppage, find_miss, majority, replicas, tune }
import random
import ./fixtures { ballots, five, numbered, shuffled_ballots, usual_setup }
import ./readings { is_near }

// The weights are from the fewest votes up.
fn expect_in_any_order(weights: [Int], limit: Size?, group_count: Size, requests: Str) {
  var rng = random.new(1), listings = Set<List<List<Text>>>()
  for parts in [
    ballots(weights),
    ballots(weights).reversed(),
    shuffled_ballots(weights, edit rng),
  ] {
    plan = tune(usual_setup(majority(parts), names: numbered(weights.size), max_group_size: limit))
    expect plan.report().max_requests().to_fixed(2) == requests
    for side in Side.all {
      listings.add(plan.groups(side).map(group => group.members).sorted())
    }
  }

  expect listings.keys().map(groups => groups.size) == [group_count]
}

test "replicas whose votes never matter may come first" {
  few = each(18, 24)
  expect_in_any_order(List.filled(few, 1) + List.filled(3, few + 1), none, 3, "1500.00")
}

test "20 replicas with 1 to 20 votes are tuned in any order" {
  expect_in_any_order(List.filled_by(20, i => i + 1), none, 30_166, "1981.13")
}

test "24 replicas with one vote and five with 20 are tuned in any order" {
  expect_in_any_order(List.filled(24, 1) + List.filled(5, 20), none, 20_485, "1968.25")
}

test "a size limit leaves five groups of weighted votes, in any order" {
  expect_in_any_order(List.filled(30, 2) + List.filled(5, 40), 5, 5, "1250.00")
}

// Every read needs one of the first 20, and taking any of those leaves too few for a write.
test "votes that can't be listed still pass a nested rule, if their written order settles it" {
  reads: Rule = :at_least(41, ballots(List.filled(20, 1) + List.filled(20, 2)))
  writes: Rule = :all_of([:all_of(ballots(List.filled(20, 1))), :replica("leader")])
  expect reads.minimal_groups(max_steps: 1000) fails :too_many_steps(_)
  expect find_miss(reads, writes, max_steps: 1000) is none
}

fn votes_with_a_last() -> Rule { majority(replicas(["b", "c", "d", "a", "a"])) }

test "the groups of the replica with the most votes are listed first, and outages go by votes" {
  setup = usual_setup(votes_with_a_last(), names: five[..4], outages: [["a"], ["b"]])
  plan = tune(setup)
  expect plan.groups(each(Side.all)).map(group => group.members)
    == [["a", "b"], ["a", "c"], ["a", "d"], ["b", "c", "d"]]
  expect plan.report().max_requests().to_fixed(2) == "1666.67"
  expect plan.overview().map(entry => entry.replicas) == setup.outages
  for entry in plan.overview() {
    expect entry.outlook is :max_requests(most) and is_near(most, 1000.0)
  }

  expect tune(Setup { ..setup, outages: [["a", "b"]] }) fails :unsurvivable(outage, stoppage)
    and outage == ["a", "b"]
    and stoppage == Stoppage { side: :read, reason: :too_many_down(:read) }
}

test "votes can be a part of a larger rule" {
  plan = tune(usual_setup(:all_of([votes_with_a_last(), :replica("e")]), names: five))
  expect plan.groups(each(Side.all)).map(group => group.members).sorted()
    == [["a", "b", "e"], ["a", "c", "e"], ["a", "d", "e"], ["b", "c", "d", "e"]]
  expect is_near(plan.report().max_requests(), 1000.0)
}
