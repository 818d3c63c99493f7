// A program whose own claims rely on the package's. test/callers.sh releases it from a project of
// its own.

import random
import quorum {
  Group, Plan, Probability, Replica, Rule, Setup, always_overlap, lists_minimal, majority, replicas,
  satisfies,
}

fn is_enough(rule: Rule, answered: [Text]) -> Bool {
  claim result == satisfies(answered, rule)

  rule.is_met_by(answered)
}

fn groups_of(rule: Rule) -> List<List<Text>> {
  claim if succeeds { lists_minimal(result, rule, none) }

  rule.minimal_groups()
}

fn writes_overlap(writes: Rule) -> Bool {
  claim if succeeds and result { always_overlap(writes, writes) }

  quorum.find_miss(writes, writes) is none
}

fn safe_plan(setup: Setup) -> Plan {
  claim if succeeds { always_overlap(setup.reads, setup.writes) }
  claim if succeeds {
    every outage in setup.outages { result.can_draw_both(outage) }
  }

  quorum.tune(setup)
}

fn listed_reads(plan: Plan) -> List<Group> {
  claim result.sum(group => group.probability.units) == Probability(1).units

  plan.groups(:read)
}

fn redrawn(plan: Plan, group: [Text], down: [Text], edit rng: random.Rng) -> List<Text> {
  claim if succeeds { plan.can_use(result, :read, down) }

  plan.redraw(:read, group, down, edit rng)
}

fn drawn(plan: Plan, down: [Text], edit rng: random.Rng) -> List<Text> {
  claim if succeeds { plan.can_use(result, :read, down) }

  plan.draw(:read, down, edit rng)
}

fn survive(edit plan: Plan, down: [Text]) {
  claim if fails { identical(plan, old plan) }

  plan.retune(down)
}

fn main() {
  names: List<Text> = ["a", "b", "c"]
  rule = majority(replicas(names))
  Console.print("{is_enough(rule, ["a"])} {writes_overlap(rule)}")  // false true
  Console.print("{groups_of(rule).size}")                           // 3

  members = names.map(name => Replica { name })
  var plan = safe_plan(Setup { replicas: members, reads: rule, writes: rule, read_share: 0.9 })
  var rng = random.new(1)
  survive(edit plan, ["a"])
  Console.print("{listed_reads(plan).size}")                           // 3
  Console.print(drawn(plan, ["a"], edit rng).join(" "))                // b c
  Console.print(redrawn(plan, ["a", "b"], ["b"], edit rng).join(" "))  // a c
}
