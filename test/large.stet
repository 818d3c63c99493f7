// Runs large rules through a built program, prints the times, and fails if a plan isn't within a
// millionth of its bound. Tuning and the bound could go wrong together, so both are also compared
// with the best load for equal capacities, which is known by symmetry.

import quorum { Replica, Rule, Setup, majority, replicas }
import random
import ../tests/fixtures { ballots, five, majorities, numbered, wrapped, zones }

fn measure(
  title: Str,
  reads: Rule,
  writes: Rule,
  best_even_load: F64,
  max_steps: Size = quorum.default_max_steps,
) {
  var rng = random.new(1)
  names = Rule.all_of([reads, writes]).names()
  members = names.map(name => Replica { name, capacity: rng.between(900, 1100) })

  start = Clock.monotonic()
  plan = quorum.tune(Setup { replicas: members, reads, writes, read_share: 0.8, max_steps })
  tuned = Clock.monotonic()
  for _ in 0..1000 { _ = plan.draw(:read, rng.sample(names, 1), edit rng) }
  Console.print("{title}: tuned in {tuned - start}, 1,000 draws in {Clock.monotonic() - tuned}")

  improvement = plan.report().possible_improvement()
  if not (0.0 <= improvement < 1e-6) { panic("{title} is {improvement} from its bound") }

  even = names.map(name => Replica { name })
  report = quorum.tune(Setup { replicas: even, reads, writes, read_share: 0.8, max_steps }).report()
  for load in [report.peak_load, report.lower_bound] {
    if not ((load / best_even_load - 1.0).abs() < 1e-9) {
      panic("{title} has a load or a bound of {load}, and not {best_even_load}")
    }
  }
}

fn main() {
  // Where the writes are in reverse, pairing the parts by position settles nothing. Plain
  // majorities then go by votes, and nested ones by the general search and listing, which take more
  // steps.
  for count in [15, 23] {
    (plain, nested) = (replicas(numbered(count)), wrapped(numbered(count)))
    load = F64(count / 2 + 1) / F64(count)
    measure("majorities of {count}", majority(plain), majority(plain.reversed()), load)
    (reads, writes) = (majority(nested), majority(nested.reversed()))
    measure("nested majorities of {count}", reads, writes, load, max_steps: 20_000_000)
  }

  regions = majority(majorities(zones(five, 5)))
  measure("a majority of five majorities of five", regions, regions, 9.0 / 25.0)

  joint: Rule = :all_of(majorities([numbered(13), numbered(13, first: 3)]))
  measure("two majorities of 13 that share 10", joint, joint, 7.0 / 13.0)

  votes = ballots([10; 15])
  measure("15 replicas with 10 votes each", majority(votes), majority(votes.reversed()), 8.0 / 15.0)

  nested_votes = votes.map(vote => Rule.all_of([vote]))
  (forward, backward) = (majority(nested_votes), majority(nested_votes.reversed()))
  measure("15 replicas with 10 nested votes each", forward, backward, 8.0 / 15.0)

  rows = List.filled_by(30, row => Rule.all_of(replicas(numbered(30, first: 30 * row))))
  columns = List.filled_by(30, column => {
    Rule.all_of(List.filled_by(30, row => Rule.replica("n{30 * row + column}")))
  })

  measure("a grid of 30 by 30", :any_of(rows), :any_of(columns), 1.0 / 30.0)

  many = replicas(numbered(300))
  (two, most) = (Rule.at_least(2, many), Rule.at_least(299, many))
  measure("2 and 299 of 300", two, most, (0.8 * 2.0 + 0.2 * 299.0) / 300.0)

  thousand = replicas(numbered(1000))
  measure("one and all of 1,000", :any_of(thousand), :all_of(thousand), 0.8 / 1000.0 + 0.2)
}
