// A program that makes every public call. test/callers.sh releases it from a project of its own.

import quorum { Replica, Setup, Stoppage, find_miss, majority, outages_up_to, replicas }
import random

fn main() {
  names: List<Text> = ["a", "b", "c"]
  rule = majority(replicas(names))
  Console.print(rule.names().join(" "))             // a b c
  Console.print("{rule.is_met_by(["a", "c"])}")     // true
  Console.print("{rule.minimal_groups().size}")     // 3
  Console.print("{find_miss(rule, rule) is none}")  // true

  var plan = quorum.tune(Setup {
    replicas: names.map(name => Replica { name, capacity: 1000 }),
    reads: rule,
    writes: rule,
    read_share: 0.9,
    outages: outages_up_to(1, names),
  })

  Console.print("{plan.rule(:read) == rule}")                      // true
  Console.print("{plan.groups(:read).size}")                       // 3
  Console.print("{plan.groups_when_down(:write, ["a"]).size}")     // 3
  Console.print(plan.report().max_requests().to_fixed(0))          // 1500
  Console.print(plan.report().possible_improvement().to_fixed(3))  // 0.000

  var rng = random.new(1)
  Console.print(plan.draw(:write, ["b"], edit rng).join(" "))               // a c
  Console.print(plan.redraw(:read, ["a", "b"], ["a"], edit rng).join(" "))  // b c

  plan.retune(["a"])
  if plan.overview()[1].outlook is :set_aside(Stoppage { reason, .. }) {
    Console.print("{reason}")  // too many replicas are down to meet the read rule
  }
}
