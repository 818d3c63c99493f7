// What the tests read from a plan, in forms that are easy to compare.

import quorum { Group, Plan, Setup, Side, tune }

pub fn is_near(a: F64, b: F64) -> Bool { (a - b).abs() <= 1e-9 * b.abs() }

pub fn requests(plan: Plan, down: [Text]) -> F64 { plan.report(down).max_requests().round() }

// Returns both sides' groups, with the probabilities that a draw starts from.
pub fn listing(plan: Plan, down: [Text]) -> List<List<Group>> {
  Side.all.map(side => plan.groups_when_down(side, down))
}

pub fn main_listing(plan: Plan) -> List<List<Group>> { Side.all.map(side => plan.groups(side)) }

// Returns the listing of a plan with no outages, once it's been retuned for these replicas.
pub fn retuned_listing(setup: Setup, down: [Text]) -> List<List<Group>> {
  var plan = tune(Setup { ..setup, outages: [] })
  plan.retune(down)
  main_listing(plan)
}
