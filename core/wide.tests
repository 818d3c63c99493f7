import math
import random

fn random_wide(edit rng: random.Rng) -> Wide {
  high = rng.normal() * 10.0.powi(rng.between(-12, 12))
  exact_sum(high, high * F64.epsilon() * rng.normal())
}

// Returns start + a * b - end, with no rounding before the last step.
fn error_in(end: Wide, start: Wide, a: Wide, b: Wide) -> F64 {
  var error = math.ExactSum.new()
  error.add_all([start.high, start.low, -end.high, -end.low])
  error.add_dot([a.high, a.high, a.low, a.low], [b.high, b.low, b.high, b.low])
  error.value()
}

test "sums, products and quotients have 30 right digits" (seed: u32) {
  var rng = random.new(seed)
  (start, a, b) = (random_wide(edit rng), random_wide(edit rng), random_wide(edit rng))
  larger_term = max(start.high.abs(), (a.high * b.high).abs())
  expect error_in(start.plus_product(a, b), start, a, b).abs() <= 1e-30 * larger_term
  expect error_in(a, Wide(0.0), a.over(b), b).abs() <= 1e-30 * a.high.abs()
}

test "a difference too small for an F64 is kept" {
  more = exact_sum(1.0, 1e-25)
  expect more.negated().plus_product(Wide(1.0), Wide(1.0)).high == -1e-25
}
