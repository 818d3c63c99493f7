// Floats with about 32 digits, each kept as the sum of two ordinary ones ("double-double").

// `high` is the nearest F64, and `low` is what that misses by.
pub type Wide { pub readonly high: F64, low: F64 }

pub inline fn Wide.new(value: F64) -> Wide { Wide { high: value, low: 0.0 } }

pub inline fn Wide.negated(self) -> Wide { Wide { high: -@high, low: -@low } }

// Returns self + a * b, with an error of about 1e-32 times the larger term.
pub inline fn Wide.plus_product(self, a: Wide, b: Wide) -> Wide {
  product = a.high * b.high
  product_low = a.high.mul_add(b.high, -product) + (a.high * b.low + a.low * b.high)
  sum = exact_sum(@high, product)
  exact_sum(sum.high, sum.low + (@low + product_low))
}

pub inline fn Wide.over(self, divisor: Wide) -> Wide {
  first = @high / divisor.high
  remainder = @plus_product(Wide(-first), divisor)
  exact_sum(first, remainder.high / divisor.high)
}

// This is Knuth's two-sum. `low` would be zero in exact arithmetic, so it's the rounding error.
inline fn exact_sum(a: F64, b: F64) -> Wide {
  high = a + b
  from_b = high - a
  Wide { high, low: (a - (high - from_b)) + (b - from_b) }
}
