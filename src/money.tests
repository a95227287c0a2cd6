expect overhead(100_000, 54.5) == 54_500
expect overhead(0.01, 50) == 0.01
expect overhead(0.01, 49.9999) == 0
expect overhead(max_amount, 1000) == 10_000_000_000_000_000
expect overhead(2 * max_amount, 1000) == 20_000_000_000_000_000

expect fringe(3000.10, 5) == 150.01
expect fringe(0.01, 49.9999) == 0
expect fringe(max_amount, 100) == max_amount

test "an amount may have a dollar sign and commas" {
  expect parse_amount(each("1234.5", "1,234.50", "$1,234.50", "$1234.50")) == 1234.50
}

test "an amount that's doubtful is refused" {
  text = each("", "$", ".", "-5", "+5", "1e3", "1.005", "1,23", "0,125", "1.234,50", "1.2.3", "5k")
  expect parse_amount(text) is none
}

test "a point between thousands isn't taken for a decimal point" {
  expect parse_amount(each("25.000", "1.250", "$225.700")) is none
}

expect parse_amount("1,000,000,000,000,000.00") == max_amount
expect parse_amount("1,000,000,000,000,000.01") is none

test "a printed amount reads back" (amount: Amount) {
  expect parse_amount(dollars(amount)) == amount
}

test "a percentage needs its sign, and at most four places" {
  expect parse_percent(each("54.5", "%", "-1%", "1e1%", "8.33333%", "54,5%")) is none
}

test "a printed rate reads back" (rate: Rate) { expect parse_percent(percent(rate)) == rate }

expect percent(100) == "100%"
expect percent(54.5) == "54.5%"
