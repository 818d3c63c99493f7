// Runs a few replicas with very many votes through a built program, and fails unless each setup
// gets the right answer within 10 s.

import quorum { Setup, Side, majority }
import ../tests/votes { ballots, voting_setup }

// Returns each side's groups, and the requests that they serve.
fn outcome(setup: Setup) -> Text {
  start = Clock.monotonic()
  plan = quorum.tune(setup)
  time = Clock.monotonic() - start
  if time > 10s { panic("tuning took {time}") }
  groups = Side.all.map(side => plan.groups(side).map(group => group.members.join("+")).sorted())
  "{groups.map(side => side.join(" ")).join(" / ")}: {plan.report().max_requests().to_fixed(0)}"
}

fn check(found: Str, expected: Str) {
  Console.print(found)
  if found != expected { panic("that isn't {expected}") }
}

fn main() {
  for votes in [100_000, 50_000] {
    rule = majority(ballots([votes; 3]))
    check(outcome(voting_setup(3, rule, rule)), "n0+n1 n0+n2 n1+n2 / n0+n1 n0+n2 n1+n2: 1500")
  }
}
