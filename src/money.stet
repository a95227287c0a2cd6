// Exact amounts and percentages, and how people write them.

pub type Usd = Decimal(2)
pub type Percent = Decimal(4)

// The spec sets no limits. These two keep every total, with its overhead, inside 64 bits.
pub const max_amount: Usd = 1_000_000_000_000_000
pub type Rate = Percent where 0 <= it <= 1000

pub type Effort = Percent where 0 <= it <= 100  // a person's share of time on the project
pub type FringeRate = Percent where 0 <= it <= 100
pub type Amount = Usd where 0 <= it <= max_amount
pub type Spending = Usd where 0 <= it <= 2 * max_amount  // Fringe can double the budget's amounts.

// 100%, in a Percent's units.
pub const whole = 1_000_000

// Whether `rounded` is the whole number nearest to the fraction, with a half going up.
pub spec fn is_nearest(rounded: Int, numerator: Int, denominator: Int) -> Bool {
  (2 * rounded - 1) * denominator <= 2 * numerator < (2 * rounded + 1) * denominator
}

pub fn overhead(eligible: Spending, rate: Rate) -> Usd {
  claim is_nearest(result.units, eligible.units * rate.units, 1_000_000)

  eligible.mul_div(rate.units, whole, :half_up) else panic("ten times any Spending fits in a Usd")
}

pub fn fringe(salary: Amount, rate: FringeRate) -> Amount {
  claim is_nearest(result.units, salary.units * rate.units, 1_000_000)

  salary.mul_div(rate.units, whole, :half_up) else panic("fringe is at most the salary")
}

// Reads 1234.5, 1,234.50 or $1,234.50. A comma anywhere else is refused, since it may have been
// meant as a decimal mark. So is a third decimal place, since 25.000 may have meant 25,000.
pub fn parse_amount(text: Str) -> Amount? {
  written = text.trim_prefix("$")
  digits = written.replace(",", "")
  if not is_plain_number(digits) { return none }
  if digits.cut('.').1 is some(places) and places.size > 2 { return none }
  if written != digits and (written != digits.with_commas() or digits.starts_with("0")) {
    return none
  }

  Amount.of(try Usd.read(digits))
}

// Reads 54.5%. The sign is required, so that 0.545 can't be taken for about half a percent.
pub fn parse_percent(text: Str) -> Percent? {
  digits = try text.strip_suffix("%")
  if is_plain_number(digits) { Percent.read(digits) } else { none }
}

// A Decimal's own reader also accepts a sign and an exponent.
fn is_plain_number(text: Str) -> Bool { text.bytes.all(byte => byte.is_digit() or byte == '.') }

pub fn dollars(amount: Usd) -> Text { amount.text().with_commas() }

pub fn percent(share: Percent) -> Text { "{share.text().without_trailing_zeros()}%" }
