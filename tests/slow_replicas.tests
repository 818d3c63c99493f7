// Draws and redraws when every group on offer has a probability of zero.

import quorum { Plan, Setup, Side, majority, outages_up_to, replicas, tune }
import random
import ./counts { count_draws, count_with, expect_odds }
import ./fixtures { five, usual_setup }
import ./readings { is_near }

fn majority_with(capacities: [Int]) -> Setup {
  var setup = usual_setup(majority(replicas(five)))
  for at, capacity in capacities { setup.replicas[at].capacity = capacity }
  setup
}

fn fast_d_and_slow_e() -> Setup { majority_with([1000, 1000, 1000, 3000, 10]) }

// Gives [a, b, c] all of the probability.
fn retuned(setup: Setup) -> Plan {
  var plan = tune(setup)
  plan.retune(["d", "e"])
  plan
}

const by_slowest: List<(Text, Int)> = [("bcd", 100), ("bce", 1), ("bde", 1), ("cde", 1)]
const even: List<(Text, Int)> = [("bcd", 1), ("bce", 1), ("bde", 1), ("cde", 1)]

test "a very slow replica isn't swamped when another goes down" {
  plan = tune(majority_with([1000, 1000, 1000, 1000, 1]))
  expect plan.report(["c"]).replicas[4].write_chance < 0.003
  expect plan.report(["c"]).max_requests() > 333.0
}

test "a draw goes by each group's slowest member, and the report shows it" {
  (plan, side) = (retuned(fast_d_and_slow_e()), each(Side.all))
  var rng = random.new(1)
  expect_odds(by_slowest, () => plan.draw(side, ["a"], edit rng))
  expect is_near(plan.report(["a"]).max_requests(), 1030.0 / 3.0)
  expect plan.groups_when_down(side, ["a"]) == plan.groups(side)
}

test "a redraw goes by each group's slowest stand-in" {
  plan = retuned(fast_d_and_slow_e())
  var rng = random.new(1)
  expect_odds([("bcd", 300), ("bce", 1)], () => {
    plan.redraw(:read, ["a", "b", "c"], ["a"], edit rng)
  })

  expect_odds([("bce", 1), ("bde", 3)], () => plan.redraw(:read, ["a", "b", "e"], ["a"], edit rng))
}

test "groups that need no stand-in are equally likely, however slow their members are" {
  limited = retuned(Setup { ..fast_d_and_slow_e(), max_group_size: 3 })
  var rng = random.new(1)
  expect_odds(even, () => limited.redraw(:read, five, ["a"], edit rng))

  unlimited = retuned(fast_d_and_slow_e())
  expect_odds([("bcde", 1)], () => unlimited.redraw(:read, five, ["a"], edit rng))
}

test "a redraw in a prepared outage seldom takes a slow replica" {
  nine = five + ["f", "g", "h", "i"]
  var setup = usual_setup(majority(replicas(nine)), outages: outages_up_to(1, nine))
  setup.replicas[8].capacity = 10
  plan = tune(setup)
  var rng = random.new(1)
  counts = count_draws(2000, () => plan.redraw(:read, ["a", "b", "c", "e", "g"], ["b"], edit rng))
  expect count_with("i", counts) < 30
}

test "writes go by the write capacity" {
  var setup = fast_d_and_slow_e()
  setup.replicas[4].write_capacity = 1000
  plan = retuned(setup)
  var rng = random.new(1)
  expect_odds(by_slowest, () => plan.draw(:read, ["a"], edit rng))
  expect_odds(even, () => plan.draw(:write, ["a"], edit rng))
  expect_odds([("bcd", 3), ("bce", 1)], () => plan.redraw(:write, ["a", "b", "c"], ["a"], edit rng))
}

test "the greatest capacities keep their proportions" {
  (most, side) = (Int.max_value(), each(Side.all))
  equal = retuned(majority_with([most; 5]))
  var rng = random.new(1)
  expect_odds(even, () => equal.draw(side, ["a"], edit rng))
  expect_odds([("bcd", 1), ("bce", 1)], () => equal.redraw(side, ["a", "b", "c"], ["a"], edit rng))
  expect is_near(equal.report(["a"]).max_requests(), F64(most) / 0.75)

  unequal = retuned(majority_with([most, most, most, most, most / 100]))
  expect_odds(by_slowest, () => unequal.draw(side, ["a"], edit rng))
}
