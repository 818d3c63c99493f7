// Tunes and retunes many generated setups in a built program, since rounding error may only spoil
// one in thousands. To try others, pass a first seed.

import quorum
import random
import ../tests/systems { dual, is_best, random_rule, random_setup }

// Names no replica twice, so that `is_best` knows what to expect.
fn is_plain_setup_solved(count: Size, edit rng: random.Rng) -> Bool {
  setup = random_setup(count, edit rng)
  var plan = quorum.tune(setup)
  if not is_best(plan, setup, []) { return false }

  down = rng.sample(setup.reads.names(), rng.between(1, 2))
  up = setup.reads.names().filter(name => not down.has(name))
  if not (setup.reads.is_met_by(up) and setup.writes.is_met_by(up)) { return true }
  plan.retune(down)
  is_best(plan, setup, down)
}

fn is_tangled_setup_solved(count: Size, edit rng: random.Rng) -> Bool {
  setup = random_setup(count, edit rng)
  var names = setup.reads.names()
  names += rng.sample(names, count / 3)
  rng.shuffle(edit names)
  reads = random_rule(names, edit rng)
  plan = quorum.tune(quorum.Setup { ..setup, reads, writes: dual(reads) })
  0.0 <= plan.report().possible_improvement() < 1e-6
}

fn main() -> u8 {
  var seed = Env.args().first()?.to_u64() else 0
  for (fewest, most, runs) in [(3, 14, 40_000), (15, 24, 2000)] {
    for _ in 0..runs {
      var rng = random.new(seed)
      count = Size(rng.between(fewest, most))
      if not (is_plain_setup_solved(count, edit rng) and is_tangled_setup_solved(count, edit rng)) {
        Log.line("seed {seed}, with {count} replicas, isn't within a millionth of the best")
        return 1
      }

      seed += 1
    }
  }

  0
}
