// Runs votes with too many groups through a built program, and fails unless each is refused within
// 10 s and 300 MB.

import quorum { Rule, Setup, majority }
import random
import unix { Process }
import ../tests/fixtures { ballots, numbered, shuffled_ballots, usual_setup }

fn check_refusal(title: Str, setup: Setup) {
  start = Clock.monotonic()
  _ = quorum.tune(setup) catch :too_many_steps(_) {
    :ok(_, _, peak_bytes) = Process.resource_usage() else panic("memory can't be measured")
    (time, megabytes) = (Clock.monotonic() - start, peak_bytes / 1_000_000)
    Console.print("{title}: refused in {time}, with a peak of {megabytes} MB so far")
    if time > 10s or megabytes > 300 { panic("refusing {title} took {time} and {megabytes} MB") }
    return
  }

  panic("{title} got a plan")
}

fn majority_setup(weights: [Int]) -> Setup {
  usual_setup(majority(ballots(weights)), names: numbered(weights.size))
}

// Returns rules that overlap and have far too many groups, each in an order of its own.
fn random_setup(edit rng: random.Rng) -> Setup {
  count = Size(rng.between(100, 4000))
  most = 3.pow(rng.below(5))
  var reads = List.filled_by(count, _ => rng.between(1, most)), writes = copy reads
  var read_need = rng.between(reads.sum() / 4, reads.sum() * 3 / 4)
  var write_need = reads.sum() - read_need + 1
  match rng.below(3) {
    0 => {}
    1 => {
      // The needs add up to just the total, so these only overlap since every weight is even.
      (reads, writes) = (reads.map(votes => 2 * votes), writes.map(votes => 2 * votes))
      (read_need, write_need) = (2 * read_need - 1, 2 * write_need - 1)
    }
    else => {
      // Each side has weights of its own, which are so close that it needs most of the replicas.
      reads = List.filled_by(count, _ => 2 * most + rng.between(0, most))
      writes = List.filled_by(count, _ => 2 * most + rng.between(0, most))
      (read_need, write_need) = (reads.sum() * 2 / 3, writes.sum() * 2 / 3)
    }
  }

  usual_setup(
    :at_least(read_need, shuffled_ballots(reads, edit rng)),
    :at_least(write_need, shuffled_ballots(writes, edit rng)),
    numbered(count),
  )
}

fn main() {
  for count in [30, 100, 200] {
    check_refusal("{count} with a tie-breaker", majority_setup([2] + List.filled(count - 1, 1)))
  }

  mixed: Rule = :at_least(201, ballots(List.filled_by(150, i => 1 + i % 3)))
  check_refusal("201 of 300 votes", usual_setup(mixed, names: numbered(150)))
  for count in [24, 1001, 3001] {
    check_refusal("a majority of {count}", majority_setup(List.filled(count, 1)))
  }

  // The reads can be listed, and would take 800 MB, since the voters come after 3,000 others.
  last_24 = ballots(List.filled(3000, 0) + List.filled(24, 1))
  check_refusal(
    "the writes alone",
    usual_setup(:at_least(14, last_24), majority(last_24), numbered(3024)),
  )

  var rng = random.new(1)
  for at in 0..20 {
    check_refusal("generated setup {at}", random_setup(edit rng))
  }
}
