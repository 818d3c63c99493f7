// Runs large rules through a built program, prints the times, and fails if a plan isn't within a
// millionth of its bound.

import quorum { Replica, Rule, Setup, majority, replicas }
import random

fn numbered(from: Int, to: Int) -> List<Rule> {
  replicas(List.filled_by(to - from, i => "n{from + i}"))
}

fn measure(title: Str, reads: Rule, writes: Rule) {
  var rng = random.new(1)
  names = Rule.all_of([reads, writes]).names()
  members = names.map(name => Replica { name, capacity: rng.between(900, 1100) })

  start = Clock.monotonic()
  plan = quorum.tune(Setup { replicas: members, reads, writes, read_share: 0.8 })
  tuned = Clock.monotonic()
  for _ in 0..1000 { _ = plan.draw(:read, rng.sample(names, 1), edit rng) }
  Console.print("{title}: tuned in {tuned - start}, 1,000 draws in {Clock.monotonic() - tuned}")

  improvement = plan.report().possible_improvement()
  if not (0.0 <= improvement < 1e-6) { panic("{title} is {improvement} from its bound") }
}

fn main() {
  for count in [15, 23] {
    rule = majority(numbered(0, count))
    measure("majorities of {count}", rule, rule)
  }

  regions = majority(List.filled_by(5, i => majority(numbered(5 * i, 5 * i + 5))))
  measure("a majority of five majorities of five", regions, regions)

  joint: Rule = :all_of([majority(numbered(0, 13)), majority(numbered(3, 16))])
  measure("two majorities of 13 that share 10", joint, joint)

  rows = List.filled_by(30, row => Rule.all_of(numbered(30 * row, 30 * row + 30)))
  columns = List.filled_by(30, column => {
    Rule.all_of(List.filled_by(30, row => Rule.replica("n{30 * row + column}")))
  })

  measure("a grid of 30 by 30", :any_of(rows), :any_of(columns))
  measure("2 and 299 of 300", :at_least(2, numbered(0, 300)), :at_least(299, numbered(0, 300)))
  measure("one and all of 1,000", :any_of(numbered(0, 1000)), :all_of(numbered(0, 1000)))
}
