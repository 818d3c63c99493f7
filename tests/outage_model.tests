// Generated outages and retunes, against a model that only uses plans with no outages.

import quorum { Plan, Setup, Side, Stoppage, tune }
import random
import ./generated { Cluster }
import ./model { all_groups, group_of, names }
import ./readings { is_near, listing, main_listing }

// A generated set of replicas, which tends to be small enough to survive.
type Few { bits: u16 }

fn Few.names(self) -> List<Text> { group_of(Int(@bits & (@bits >> 6))) }

// Returns the first side that a draw fails for, and its failure.
fn stoppage_of(plain: Plan, down: [Text]) -> Stoppage? {
  var rng = random.new(1)
  for side in Side.all {
    _ = plain.draw(side, down, edit rng) catch reason { return Stoppage { side, reason } }
  }

  none
}

fn retuned(plain: Plan, down: [Text]) -> Plan {
  var plan = copy plain
  plan.retune(down)
  plan
}

// Returns a plan for each outage that can be survived, with all the replicas that it needs down.
fn prepared(plain: Plan, outages: [List<Text>], lasting: [Text]) -> List<(List<Text>, Plan)> {
  sets = outages.map(own => names.filter(name => own.has(name) or lasting.has(name)))
  sets.filter(set => stoppage_of(plain, set) is none).map(set => (set, retuned(plain, set)))
}

fn expect_same_draws(plan: Plan, model: Plan, down: [Text]) {
  expect listing(plan, down) == main_listing(model)
  if stoppage_of(model, down) is some(stoppage) {
    expect stoppage_of(plan, down) == stoppage
    return
  }

  var rng = random.new(1), same_rng = random.new(1)
  for side in Side.all {
    expect plan.draw(side, down, edit rng) == model.draw(side, down, edit same_rng)
  }

  expect plan.report(down) == model.report(down)
}

// `outages` has no repeats, and `lasting` is what the plan is retuned for.
fn expect_prepared(plan: Plan, plain: Plan, outages: [List<Text>], lasting: [Text]) {
  main = retuned(plain, lasting)
  expect main_listing(plan) == main_listing(main)

  largest_first = prepared(plain, outages, lasting).sorted_by(((set, _)) => -set.size)
  for down in all_groups() {
    match largest_first.first_where(((set, _)) => set.all(name => down.has(name))) {
      some((_, model)) => expect_same_draws(plan, model, down)
      none => expect_same_draws(plan, main, down)
    }
  }

  expect plan.overview().map(entry => entry.replicas) == outages
  for entry in plan.overview() {
    down = entry.replicas + lasting
    match entry.outlook {
      :set_aside(stoppage) => expect stoppage_of(plain, down) == stoppage
      :max_requests(requests) => {
        expect requests == plan.report(down).max_requests()
        expect is_near(requests, 1.0 / plain.report(down).lower_bound)
      }
    }
  }
}

test "outages and retunes agree with the model, whoever is down" (
  cluster: Cluster,
  named: [Few; 8],
  retunes: [Few; 2],
) {
  plain = tune(cluster.setup())
  survivable = named.map(few => few.names()).filter(own => stoppage_of(plain, own) is none)
  var plan = tune(Setup { ..cluster.setup(), outages: survivable.map(own => own.reversed() + own) })
  outages = Set.of(survivable.filter(own => not own.is_empty())).keys()
  var lasting = List<Text>()
  expect_prepared(plan, plain, outages, lasting)
  for few in retunes {
    if stoppage_of(plain, few.names()) is some(stoppage) {
      expect plan.retune(few.names()) fails problem and problem == stoppage.reason
    } else {
      lasting = few.names()
      plan.retune(lasting)
    }

    expect_prepared(plan, plain, outages, lasting)
  }
}

test "a setup is refused for its first outage that a draw fails in" (
  cluster: Cluster,
  named: List<Few>,
) {
  plain = tune(cluster.setup())
  setup = Setup { ..cluster.setup(), outages: named.map(few => few.names()) }
  for outage in setup.outages {
    if stoppage_of(plain, outage) is some(stoppage) {
      expect tune(setup) fails problem and problem == :unsurvivable(outage, stoppage)
      return
    }
  }

  plan = tune(setup)
  expect setup.outages.all(outage => stoppage_of(plan, outage) is none)
}
