fn is_near(a: F64, b: F64) -> Bool { (a - b).abs() < 1e-12 }

// Maximizes 3x + 5y, where x <= 4, 2y <= 12 and 3x + 2y <= 18.
test "a row that was filled too early is relaxed on the way to the optimum" {
  var simplex = Simplex<Char>.new([4.0, 12.0, 18.0])
  expect simplex.enter('x', 3.0, [1.0, 0.0, 3.0]) and simplex.enter('y', 5.0, [0.0, 2.0, 2.0])
  expect simplex.prices()[0] < 0.0 and simplex.relax(0)

  amounts = Map.of_pairs(simplex.amounts())
  expect is_near(try amounts.get('x'), 2.0) and is_near(try amounts.get('y'), 6.0)
  prices = simplex.prices()
  expect is_near(prices[0], 0.0) and is_near(prices[1], 1.5) and is_near(prices[2], 1.0)
}

test "a column that nothing limits is refused" {
  var simplex = Simplex<Char>.new([1.0])
  expect not simplex.enter('x', 1.0, [-1.0]) and simplex.amounts().is_empty()
}
