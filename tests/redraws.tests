import quorum { Plan, Replica, Rule, Setup, Side, majority, replicas, tune }
import random
import ./counts { count_draws }
import ./fixtures { five, one_slow_replica, three_zone_setup, usual_setup, wheel }

fn majority_of(members: [Text]) -> Plan { tune(usual_setup(majority(replicas(members)))) }

fn zones_plan(max_group_size: Size? = none) -> Plan {
  tune(Setup { ..three_zone_setup(), outages: [], max_group_size })
}

// Returns how often each group comes back in 3,000 redraws, by its names with spaces between.
fn redrawn(plan: Plan, group: [Text], down: [Text], side: Side = :read) -> Map<Text, Int> {
  var rng = random.new(1)
  count_draws(3000, () => plan.redraw(side, group, down, edit rng).join(" "))
}

fn outcomes(plan: Plan, group: [Text], down: [Text], side: Side = :read) -> List<Text> {
  redrawn(plan, group, down, side).keys().sorted()
}

test "each member that's down gets one stand-in" {
  expect outcomes(majority_of(["a", "b", "c"]), ["a", "b"], ["b"], each(Side.all)) == ["a c"]
  expect outcomes(majority_of(five), ["a", "b", "c"], ["b", "d"]) == ["a c e"]
  expect outcomes(majority_of(five), ["a", "b", "c"], ["a", "b"]) == ["c d e"]
}

test "a group with no member down comes back, even if its probability is zero" {
  plan = majority_of(five)
  expect outcomes(plan, ["c", "a", "b", "a"], ["e"]) == ["a b c"]

  groups = plan.groups(:read)
  expect groups.size == 10 and groups.any(group => group.probability == 0)
  for group in groups {
    expect outcomes(plan, group.members, []) == [group.members.join(" ")]
  }
}

test "a stand-in comes from the zone that needs it" {
  group: List<Text> = ["e1", "e2", "w1", "w2"]
  expect outcomes(zones_plan(), group, ["e1"]) == ["e2 e3 w1 w2"]
  expect outcomes(zones_plan(), group, ["e1", "w2"]) == ["e2 e3 w1 w3"]
  expect outcomes(zones_plan(), group.reversed() + group, ["w2", "e1", "w2"]) == ["e2 e3 w1 w3"]
}

test "the groups that could result keep their proportions" {
  var setup = usual_setup(:all_of(replicas(["a", "b", "c"])))
  setup.reads = :any_of(replicas(["a", "b", "c"]))
  setup.read_share = 1.0
  setup.replicas[1].capacity = 2000
  counts = redrawn(tune(setup), ["a"], ["a"])
  expect counts.keys().sorted() == ["b", "c"] and 1900 < (try counts.get("b")) < 2100
}

test "a prepared outage keeps a redraw off a slow replica" {
  counts = redrawn(tune(one_slow_replica()), ["a", "b", "c"], ["a"])
  expect counts.keys().sorted() == ["b c d", "b c e"] and (try counts.get("b c d")) >= 2940
}

test "if all the groups that could result have zero, the faster stand-in is likelier" {
  // Tuning gives all the reads to a and b together, since the others are far too slow.
  pair = Rule.all_of(replicas(["a", "b"]))
  var setup = usual_setup(:all_of(replicas(five)))
  setup.reads = :any_of([pair, :all_of([:replica("c"), :any_of(replicas(["a", "d", "e"]))])])
  setup.read_share = 1.0
  for edit replica in setup.replicas[..2] { replica.capacity = 10.pow(18) }
  plan = tune(setup)
  expect plan.groups(:read).all(group => (group.probability == 0) == group.members.has("c"))

  expect outcomes(plan, ["c", "d"], ["d"]) == ["a c"]

  // With stand-ins that are equally fast, they're equally likely.
  setup.replicas[4].capacity = 10.pow(18)
  counts = redrawn(tune(setup), ["c", "d"], ["d"])
  expect counts.keys().sorted() == ["a c", "c e"] and 1400 < (try counts.get("a c")) < 1600
}

test "a redraw fails as a draw does if too many are down, and refuses an unknown name" {
  plan = majority_of(five)
  var rng = random.new(1)
  expect plan.redraw(:write, ["a", "b", "c"], ["a", "d", "e"], edit rng) fails :too_many_down(
    :write
  )
  expect plan.redraw(:read, ["a", "b", "z"], ["a"], edit rng) fails :unknown_replica("z")
  expect plan.redraw(:read, ["a", "b", "c"], ["z"], edit rng) fails :unknown_replica("z")
  expect plan.redraw(:read, ["a", "b", "z"], ["y"], edit rng) fails :unknown_replica("z")
}

test "where one stand-in each is no quorum, a redraw takes the fewest that make one" {
  found = outcomes(zones_plan(), ["e1", "e2", "w1", "w2"], ["e1", "e3", "n2"])
  expect found == ["e2 w1 w2 n1 n3"]
  expect outcomes(tune(usual_setup(wheel())), ["a", "b"], ["a"]) == ["b c d"]
}

test "a member that's no longer needed stays, unless the size limit has no room for it" {
  expect outcomes(tune(usual_setup(wheel())), ["b", "c", "d"], ["d"]) == ["a b c"]

  group: List<Text> = ["e1", "e2", "w1", "w2"]
  down: List<Text> = ["e1", "e3", "n2"]
  expect outcomes(zones_plan(5), group, down) == ["e2 w1 w2 n1 n3"]
  expect outcomes(zones_plan(4), group, down) == ["w1 w2 n1 n3"]
}

test "no stand-in is added that the rule has no use for" {
  var setup = usual_setup(wheel())
  setup.replicas.push(Replica { name: "e" })
  expect outcomes(tune(setup), ["b", "c", "d"], ["c", "d"]) == ["a b"]
}

test "a redraw's own answer can be redrawn" {
  group: List<Text> = ["e2", "w1", "w2", "n1", "n3"]
  expect outcomes(zones_plan(), group, ["e1", "e3", "n2"]) == ["e2 w1 w2 n1 n3"]
  expect outcomes(zones_plan(), group, ["e1", "e3", "n2", "w1"]) == ["e2 w2 w3 n1 n3"]
  expect outcomes(zones_plan(), group, ["e1", "e3", "n2", "e2"]) == ["w1 w2 n1 n3"]
}

test "a group that never satisfied the rule is completed" {
  expect outcomes(majority_of(five), ["a", "b"], ["c", "d"]) == ["a b e"]
  expect outcomes(majority_of(five), [], ["a", "b"]) == ["c d e"]
}

test "a group over the size limit is offered, and can then be kept" {
  plan = tune(usual_setup(wheel(), max_group_size: 2))
  var rng = random.new(1)
  expect plan.redraw(:read, ["a", "b"], ["a"], edit rng) fails :over_size_limit(offered)
    and offered == ["b", "c", "d"]
  expect outcomes(plan, ["b", "c", "d"], ["a"]) == ["b c d"]
}
