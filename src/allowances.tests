test "spending that was over a lower threshold counts against a higher one" {
  var allowances = Allowances()
  expect allowances.spend("a", 30_000, 25_000) == 25_000
  expect allowances.spend("a", 40_000, 50_000) == 20_000
}

test "a subaward that's past a lower threshold has nothing left" {
  var allowances = Allowances()
  expect allowances.spend("a", 30_000, 50_000) == 30_000
  expect allowances.left_for("a", 25_000) == 0
  expect allowances.spend("a", 1000, 25_000) == 0
}
