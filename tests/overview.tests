import quorum { OutageEntry, Plan, ReplicaLoad, Rule, Setup, Stoppage, majority, replicas, tune }
import ./fixtures { five, majority_with_singles, one_slow_replica, usual_setup, wheel }
import ./readings { is_near, main_listing }

fn rounded_overview(plan: Plan) -> List<OutageEntry> {
  plan.overview().map(entry => match entry.outlook {
    :max_requests(requests) => serves(entry.replicas, requests.round())
    :set_aside(_) => entry
  })
}

fn serves(outage: [Text], requests: F64) -> OutageEntry {
  OutageEntry { replicas: outage, outlook: :max_requests(requests) }
}

fn each_serves(singles: [Text], requests: F64) -> List<OutageEntry> {
  singles.map(name => serves([name], requests))
}

test "the overview gives the requests that fit in each outage" {
  expect rounded_overview(tune(one_slow_replica()))
    == each_serves(five[..4], 1003.0) + [serves(["e"], 1333.0)]
  expect tune(Setup { ..one_slow_replica(), outages: [] }).overview().is_empty()
}

test "outages with the same replicas have one entry, at the first's place, and an empty one none" {
  plan =
    tune(usual_setup(majority(replicas(five)), outages: [["b", "a", "b"], [], ["c"], ["a", "b"]]))
  expect rounded_overview(plan) == [serves(["a", "b"], 1000.0), serves(["c"], 1333.0)]
}

test "with no size limit, an outage can be served by a large group" {
  plan = tune(usual_setup(wheel(), outages: [["b"], ["a"]]))
  expect rounded_overview(plan) == each_serves(["b", "a"], 1000.0)
}

test "after a retune, an entry has its own replicas, and the requests with both sets down" {
  seven = five + ["f", "g"]
  var plan = tune(majority_with_singles(seven))
  plan.retune(["a"])
  expect rounded_overview(plan) == [serves(["a"], 1500.0)] + each_serves(seven[1..], 1250.0)
}

test "outages that are set aside say why, outlast a failed retune, and can come back" {
  var plan = tune(majority_with_singles(five))
  plan.retune(["a", "b"])
  stoppage = Stoppage { side: :read, reason: :too_many_down(:read) }
  set_aside = five[2..].map(name => OutageEntry { replicas: [name], outlook: :set_aside(stoppage) })
  expect rounded_overview(plan) == each_serves(["a", "b"], 1000.0) + set_aside

  before = (plan.overview(), main_listing(plan))
  expect plan.retune(["a", "b", "c"]) fails :too_many_down(:read)
  expect (plan.overview(), main_listing(plan)) == before

  plan.retune([])
  expect rounded_overview(plan) == each_serves(five, 1333.0)
}

fn any_group_of(groups: [List<Text>]) -> Rule {
  :any_of(groups.map(group => Rule.all_of(replicas(group))))
}

test "an outage can be set aside for the writes" {
  writes = any_group_of([["a", "b", "c"], ["b", "c", "d"]])
  var plan = tune(Setup { ..usual_setup(majority(replicas(five)), outages: [["a"]]), writes })
  plan.retune(["d"])
  expect plan.overview()[0].outlook
    == :set_aside(Stoppage { side: :write, reason: :too_many_down(:write) })
}

test "an outage can be set aside for the size limit" {
  rule = any_group_of([["a", "b"], ["a", "c"], ["a", "d", "e"]])
  var plan = tune(usual_setup(rule, max_group_size: 2, outages: [["b"]]))
  plan.retune(["c"])
  expect plan.overview()[0].outlook
    == :set_aside(Stoppage { side: :read, reason: :over_size_limit(["a", "d", "e"]) })
}

test "a replica that no rule names has no load, and its outage costs nothing" {
  rule = majority(replicas(["a", "b", "c"]))
  plan = tune(usual_setup(rule, names: ["a", "b", "c", "x"], outages: [["x"]]))
  expect plan.report().replicas[3]
    == ReplicaLoad { name: "x", read_chance: 0.0, write_chance: 0.0, load: 0.0 }
  expect is_near(plan.report().max_requests(), 1500.0)
  expect rounded_overview(plan) == [serves(["x"], 1500.0)]
}
