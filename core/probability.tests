test "thirds add up to one, and an unused group stays unused" {
  expect normalize([2.0, 2.0, 2.0, 0.0])
    == [0.333333333333333, 0.333333333333333, 0.333333333333334, 0]
}

test "each probability is close to its part of the total" (first: u16, others: List<u16>) {
  amounts = [F64(first) + 1.0] + others.map(amount => F64(amount))
  for at, probability in normalize(amounts) {
    expect (F64(probability) - amounts[at] / math.sum(amounts)).abs() < 1e-13
  }
}

test "a tiny probability is never rounded up" (tiny: [u16; 8]) {
  amounts = [3e13, 7e13] + tiny.map(amount => F64(amount) / 7.0)
  for at, probability in normalize(amounts) {
    if at >= 2 {
      expect F64(probability) <= amounts[at] / math.sum(amounts) * (1.0 + 1e-12)
    }
  }
}
