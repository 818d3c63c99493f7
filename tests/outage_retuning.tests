import quorum { majority, replicas, tune }
import ./fixtures { five, majority_with_singles, usual_setup }
import ./readings { listing, main_listing, requests, retuned_listing }

const seven: List<Text> = ["a", "b", "c", "d", "e", "f", "g"]

test "a retuned plan is ready for the next outage" {
  var plan = tune(majority_with_singles(seven))
  plan.retune(["a"])
  expect requests(plan, ["a"]) == 1500.0
  expect seven[1..].all(name => requests(plan, ["a", name]) == 1250.0)
}

test "after a retune, an outage only fits while the replicas that it was for are down too" {
  setup = majority_with_singles(seven)
  var plan = tune(setup)
  plan.retune(["a"])
  expect listing(plan, ["c"]) == main_listing(plan)
  expect main_listing(plan) == retuned_listing(setup, ["a"])
}

test "a replica that's both in an outage and retuned for counts once toward its size" {
  setup = usual_setup(majority(replicas(seven)), outages: [["c"], ["a", "b"]])
  var plan = tune(setup)
  expect listing(plan, ["a", "b", "c"]) == retuned_listing(setup, ["a", "b"])
  plan.retune(["a"])
  expect listing(plan, ["a", "b", "c"]) == retuned_listing(setup, ["a", "c"])
}

test "an outage that can no longer be survived never fits, and doesn't stop the retune" {
  setup = usual_setup(majority(replicas(five)), outages: [["b", "c"], ["d"]])
  var plan = tune(setup)
  plan.retune(["a"])
  expect listing(plan, ["a", "b", "c"]) == main_listing(plan)
  expect listing(plan, five) == retuned_listing(setup, ["a", "d"])
}

test "each retune starts from the setup's outages" {
  original = tune(majority_with_singles(five))
  var plan = copy original
  plan.retune(["a", "b"])
  plan.retune(["c"])
  expect listing(plan, ["c", "d"]) == retuned_listing(majority_with_singles(five), ["c", "d"])
  plan.retune([])
  expect five.all(name => listing(plan, [name]) == listing(original, [name]))
}
