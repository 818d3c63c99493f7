import quorum { Rule, Side, majority, replicas, tune }
import random
import ./fixtures { even_setup, numbered }
import ./generated { Cluster }
import ./model { group_of }
import ./readings { is_near }

test "retuning reaches the bound that the outage's report gave, and can be undone" (
  cluster: Cluster,
  pick: u8,
) {
  var plan = tune(cluster.setup())
  at_first = Side.all.map(side => plan.groups(side))
  down = group_of(Int(pick & (pick >> 2)))
  before = plan.report(down) catch :too_many_down(_) | :over_size_limit(_) {
    expect plan.retune(down) fails :too_many_down(_) | :over_size_limit(_)
    expect Side.all.map(side => plan.groups(side)) == at_first
    return
  }

  plan.retune(down)
  expect is_near(plan.report(down).peak_load, before.lower_bound)
  for side in Side.all {
    for group in plan.groups(side) {
      expect group.probability == 0 or not group.members.any(name => down.has(name))
    }
  }

  plan.retune([])
  expect Side.all.map(side => plan.groups(side)) == at_first
}

test "after retuning, another replica can fail while the first comes back" {
  rule = majority(replicas(numbered(3)))
  var plan = tune(even_setup(rule, rule)), rng = random.new(1)
  plan.retune(["n0"])
  expect plan.draw(:write, ["n1"], edit rng) == ["n0", "n2"]
}

test "four replicas share the load of a majority of five" {
  rule = majority(replicas(numbered(5)))
  var plan = tune(even_setup(rule, rule))
  plan.retune(["n2"])
  expect is_near(plan.report(["n2"]).peak_load, 0.75)
}

test "a report and a retune name the side that can't be served, and say why" {
  (one, both) = (Rule.any_of(replicas(["a", "b"])), Rule.all_of(replicas(["a", "b"])))
  (reads, writes, stuck) = each((one, both, Side.write), (both, one, Side.read))
  var plan = tune(even_setup(reads, writes))
  expect plan.report(["a"]) fails :too_many_down(side) and side == stuck
  expect plan.retune(["a"]) fails :too_many_down(side) and side == stuck
  expect plan.retune(["A"]) fails :unknown_replica("A")
}

test "retuning avoids every replica that's down, however many there are" {
  all = numbered(11)
  rule = majority(replicas(all))
  down = all[..each(0..=5)]
  var plan = tune(even_setup(rule, rule))
  plan.retune(down)
  expect is_near(plan.report().peak_load, 6.0 / F64(11 - down.size))
  expect plan.report().replicas.all(replica => (replica.load == 0.0) == down.has(replica.name))
}
