// Runs a few replicas with very many votes through a built program, and fails unless each setup
// gets the right answer within 10 s.

import quorum { Rule, Setup, Side, majority }
import random
import ../tests/fixtures { ballots, numbered, shuffled_ballots, usual_setup }

// Returns each side's groups, and the requests that they serve, or else says that there's a pair.
fn outcome(setup: Setup) -> Text {
  plan = quorum.tune(setup) catch :groups_miss(_) { return "a pair" }
  groups = Side.all.map(side => plan.groups(side).map(group => group.members.join("+")).sorted())
  "{groups.map(side => side.join(" ")).join(" / ")}: {plan.report().max_requests().to_fixed(0)}"
}

fn check(setup: Setup, expected: Str) {
  start = Clock.monotonic()
  found = outcome(setup)
  time = Clock.monotonic() - start
  Console.print("{found}, in {time}")
  if found != expected or time > 10s { panic("it should be {expected}, within 10 s") }
}

// Returns a rule of votes, and one that means the same but has thousands of times as many.
fn few_and_many(count: Size, edit rng: random.Rng) -> (Rule, Rule) {
  weights = List.filled_by(count, _ => rng.between(1, 5))
  (need, factor) = (rng.between(weights.sum() / 2, weights.sum()), rng.between(5000, 30_000))

  // A few more votes for each replica don't add up to one of the old.
  more = weights.map(votes => votes * factor + rng.below(factor / count))
  (:at_least(need, ballots(weights)), :at_least(need * factor, shuffled_ballots(more, edit rng)))
}

fn main() {
  for votes in [100_000, 50_000] {
    rule = majority(ballots([votes; 3]))
    check(usual_setup(rule, names: numbered(3)), "n0+n1 n0+n2 n1+n2 / n0+n1 n0+n2 n1+n2: 1500")
  }

  // Many votes get the same answer as few, on both sides or against a rule that's nested.
  var rng = random.new(1)
  for _ in 0..12 {
    count = Size(rng.between(2, 7))
    (reads, many_reads) = few_and_many(count, edit rng)
    (writes, many_writes) = few_and_many(count, edit rng)
    expected = outcome(usual_setup(reads, writes, numbered(count)))
    check(usual_setup(many_reads, many_writes, numbered(count)), expected)
    check(usual_setup(many_reads, :all_of([writes, writes]), numbered(count)), expected)
    check(usual_setup(:all_of([reads, reads]), many_writes, numbered(count)), expected)
  }
}
