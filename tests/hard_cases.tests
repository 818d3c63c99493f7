// Setups that rounding error once spoiled.

import quorum { Replica, Rule, Setup, replicas, tune }
import ./fixtures { even_setup, numbered }

fn reaches(setup: Setup, best: F64) -> Bool {
  report = tune(setup).report()
  best * (1.0 - 1e-6) <= report.lower_bound <= report.peak_load <= best * (1.0 + 1e-6)
    and report.possible_improvement() < 1e-6
}

test "the bound is tight when one request in ten million is a read" {
  (three, four) = (replicas(["b", "c", "d"]), replicas(["e", "f", "g", "h"]))
  reads: Rule = :at_least(2, [:replica("a"), :any_of(three), :all_of(four)])
  writes: Rule = :at_least(2, [:replica("a"), :all_of(three), :any_of(four)])
  expect reaches(Setup { ..even_setup(reads, writes), read_share: 1e-7 }, 0.5)
}

test "a plan is found when one request in a billion is a write" {
  (three, two) = (replicas(["a", "b", "c"]), replicas(["h", "i"]))
  middle: Rule = :at_least(2, replicas(["e", "f", "g"]))
  reads: Rule = :at_least(4, [:all_of(three), :replica("d"), middle, :all_of(two), :replica("j")])
  writes: Rule = :at_least(2, [:any_of(three), :replica("d"), middle, :any_of(two), :replica("j")])
  expect reaches(Setup { ..even_setup(reads, writes), read_share: 0.999999999 }, 0.75)
}

// Each read goes to one replica, so the best plan fills them all.
test "a crowd of slow replicas beside a fast one is used, and none is overloaded" {
  fast = each(10_000_001, 700_000_000, 30_000_000_007, 300_000_000_007, 3_000_000_000_007)
  names = numbered(41)
  setup = Setup {
    replicas: names.map(name => Replica { name, capacity: if name == "n0" { fast } else { 1 } }),
    reads: :any_of(replicas(names)),
    writes: :all_of(replicas(names)),
    read_share: 1.0,
  }

  expect reaches(setup, 1.0 / F64(fast + 40))
}
