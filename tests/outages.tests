import quorum { Setup, Side, majority, replicas, tune }
import random
import ./counts { count_draws, count_with }
import ./fixtures { five, one_slow_replica, three_zone_setup, three_zones, usual_setup }
import ./readings { listing, main_listing, requests, retuned_listing }

test "outages leave the main probabilities alone" {
  plan = tune(one_slow_replica())
  expect main_listing(plan) == main_listing(tune(Setup { ..one_slow_replica(), outages: [] }))
  expect listing(plan, []) == main_listing(plan)
  expect requests(plan, []) == 1337.0
}

test "a prepared outage doesn't crowd the draws onto a slow replica" {
  plan = tune(one_slow_replica())
  expect five.map(name => requests(plan, [name])) == [1003.0, 1003.0, 1003.0, 1003.0, 1333.0]

  unprepared = tune(Setup { ..one_slow_replica(), outages: [] })
  expect five[..4].map(name => requests(unprepared, [name])) == [1001.0, 1001.0, 337.0, 226.0]
}

test "draws follow a prepared outage's probabilities" {
  plan = tune(one_slow_replica())
  var rng = random.new(1)
  reads = count_draws(10_000, () => plan.draw(:read, ["a"], edit rng))
  writes = count_draws(10_000, () => plan.draw(:write, ["a"], edit rng))
  reaching_e = 0.9 * F64(count_with("e", reads)) + 0.1 * F64(count_with("e", writes))

  // It's full when it gets 10 of every 1,003 requests.
  expect 60.0 < reaching_e < 140.0
}

test "both a replica and a zone can be prepared for" {
  plan = tune(three_zone_setup())
  expect requests(plan, []) == 2250.0
  for zone in three_zones {
    expect requests(plan, zone) == 1500.0
    expect zone.all(name => requests(plan, [name]) == 2000.0)
  }
}

test "the largest outage that fits is used, and its groups that are down are left out" {
  plan = tune(three_zone_setup())
  down: List<Text> = ["e1", "e2", "e3", "w1"]
  expect listing(plan, down) == retuned_listing(three_zone_setup(), three_zones[0])
  expect requests(plan, down) == 1000.0

  var rng = random.new(1)
  for side in Side.all {
    for _ in 0..100 {
      group = plan.draw(side, down, edit rng)
      expect group.size == 4 and group[..2] == ["w2", "w3"]
      expect group[2..].all(name => three_zones[2].has(name))
    }
  }
}

test "of two outages of the same size, the first in the setup is used" {
  setup = three_zone_setup()
  expect listing(tune(setup), ["w1", "e2"]) == retuned_listing(setup, ["e2"])
  expect listing(tune(Setup { ..setup, outages: setup.outages.reversed() }), ["w1", "e2"])
    == retuned_listing(setup, ["w1"])
}

test "an outage only fits when all of it is down, and a repeated name doesn't make it larger" {
  setup = usual_setup(majority(replicas(five)), outages: [["d"], ["b", "a", "b"], [], ["c", "c"]])
  plan = tune(setup)
  expect listing(plan, ["a", "a"]) == main_listing(plan)
  expect listing(plan, ["a", "b"]) == retuned_listing(setup, ["a", "b"])
  expect listing(plan, ["c", "d"]) == retuned_listing(setup, ["d"])
}

test "a listing refuses an unknown name, but not too many that are down" {
  plan = tune(one_slow_replica())
  expect plan.groups_when_down(:read, ["a", "z"]) fails :unknown_replica("z")
  expect listing(plan, five) == listing(plan, ["a"])
}
