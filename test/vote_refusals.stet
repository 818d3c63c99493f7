// Runs votes with too many groups through a built program, and fails unless each is refused within
// 10 s and 300 MB.

import quorum { Setup, majority }
import unix { Process }
import ../tests/votes { ballots, voting_setup }

fn check_refusal(title: Str, setup: Setup) {
  start = Clock.monotonic()
  _ = quorum.tune(setup) catch :too_many_steps(_) {
    :ok(_, _, peak_bytes) = Process.resource_usage() else panic("memory can't be measured")
    (time, megabytes) = (Clock.monotonic() - start, peak_bytes / 1_000_000)
    Console.print("{title}: refused in {time}, with a peak of {megabytes} MB so far")
    if time > 10s or megabytes > 300 { panic("refusing {title} took {time} and {megabytes} MB") }
    return
  }

  panic("{title} got a plan")
}

fn majority_setup(weights: [Int]) -> Setup {
  voting_setup(weights.size, majority(ballots(weights)), majority(ballots(weights)))
}

fn main() {
  for count in [30, 100, 200] {
    check_refusal("{count} with a tie-breaker", majority_setup([2] + List.filled(count - 1, 1)))
  }

  mixed: quorum.Rule = :at_least(201, ballots(List.filled_by(150, i => 1 + i % 3)))
  check_refusal("201 of 300 votes", voting_setup(150, mixed, mixed))
  for count in [24, 1001, 3001] {
    check_refusal("a majority of {count}", majority_setup(List.filled(count, 1)))
  }
}
