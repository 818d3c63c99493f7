import quorum { Miss, Problem, Replica, Rule, Setup, Side, Stoppage, majority, replicas, tune }
import ./fixtures { five, usual_setup, wheel }

fn too_many_down(outage: [Text], side: Side) -> Problem {
  :unsurvivable(outage, Stoppage { side, reason: :too_many_down(side) })
}

test "the first outage that can't be survived is refused, in the order of the replicas" {
  setup = usual_setup(majority(replicas(five)), outages: [["a"], ["c", "b", "a"], ["c", "d", "e"]])
  expect tune(setup) fails problem and problem == too_many_down(["a", "b", "c"], :read)
  expect tune(Setup { ..setup, replicas: setup.replicas.reversed() }) fails problem
    and problem == too_many_down(["c", "b", "a"], :read)
  expect "{too_many_down(["a", "b"], :read)}"
    == "outage [a, b] would stop every read: too many replicas are down to meet the read rule"
}

test "an unknown name is refused, even after an outage that can't be survived" {
  rule = majority(replicas(five))
  expect tune(usual_setup(rule, outages: [["z"]])) fails :unknown_replica("z")
  expect tune(usual_setup(rule, outages: [five, ["a", "z"]])) fails :unknown_replica("z")
}

test "an outage that leaves only groups over the size limit is refused with one" {
  setup = usual_setup(wheel(), outages: [["b"], ["a"]])
  stoppage = Stoppage { side: :read, reason: :over_size_limit(["b", "c", "d"]) }
  expect tune(Setup { ..setup, max_group_size: 2 }) fails problem
    and problem == :unsurvivable(["a"], stoppage)
  _ = tune(setup)
}

test "the reads are blamed first, even if only the size limit stops them" {
  setup = usual_setup(wheel(), max_group_size: 2, outages: [["a"]])
  writes: Rule = :all_of(replicas(["a", "b"]))
  expect tune(Setup { ..setup, writes }) fails :unsurvivable(_, stoppage)
    and stoppage == Stoppage { side: :read, reason: :over_size_limit(["b", "c", "d"]) }
}

fn read_any_of_three(writes: [Text]) -> Setup {
  usual_setup(:any_of(replicas(["a", "b", "c"])), Rule.all_of(replicas(writes)), outages: [["b"]])
}

test "an outage that only stops the writes is refused for them" {
  expect tune(read_any_of_three(["a", "b", "c"])) fails problem
    and problem == too_many_down(["b"], :write)
}

test "rules that miss are refused with their pair, whatever the outages are" {
  setup = Setup { ..read_any_of_three(["a", "b"]), outages: [[each("b", "z")]] }
  expect tune(setup) fails :groups_miss(miss)
    and miss == Miss { read_group: ["c"], write_group: ["a", "b"] }
}

test "the other refusals come before an outage's too" {
  setup = read_any_of_three(["a", "b", "c"])
  expect tune(Setup { ..setup, read_share: 2.0 }) fails :bad_read_share
  expect tune(Setup { ..setup, replicas: [Replica { name: "b" }] }) fails :unknown_replica("a")
  expect tune(Setup { ..setup, max_group_size: 2 }) fails :no_groups(:write)
  expect tune(Setup { ..setup, max_steps: 1 }) fails :too_many_steps(1)
}
