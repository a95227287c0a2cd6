// Dividing money by days.
//
// A period's share is the rounded running total at its end, less the rounded running total at its
// start. So the roundings cancel, and the shares add back up however many periods there are.
import ./days { Span, YearLength }
import ./money { Amount, Effort, is_nearest }

// Whether `cents` is less than a cent away from the fraction.
pub spec fn is_within_a_cent(cents: Int, numerator: Int, denominator: Int) -> Bool {
  (cents - 1) * denominator < numerator < (cents + 1) * denominator
}

// The share of a cost, spread evenly over `dates`, that falls in `period`.
pub fn cost_share(amount: Amount, dates: Span, period: Span) -> Amount {
  claim is_within_a_cent(result.units, amount.units * dates.days_in(period), dates.days())

  spent_through(amount, dates, period.last) - spent_through(amount, dates, period.first - 1)
}

pub fn spent_through(amount: Amount, dates: Span, day: Int) -> Amount {
  claim is_nearest(result.units, amount.units * dates.days_through(day), dates.days())

  amount.mul_div(dates.days_through(day), dates.days(), :half_up)
    else panic("a share is at most the amount")
}

// Someone's time on the project. Each of its days earns 1/year_length of a year's pay.
pub data Work { effort: Effort, dates: Span, year_length: YearLength }
  where dates.days() <= year_length

// The pay for the work that falls in `period`.
pub fn salary_share(annual: Amount, work: Work, period: Span) -> Amount {
  claim is_within_a_cent(
    result.units,
    annual.units * work.effort.units * work.dates.days_in(period),
    1_000_000 * work.year_length,
  )

  earned_through(annual, work, period.last) - earned_through(annual, work, period.first - 1)
}

pub fn earned_through(annual: Amount, work: Work, day: Int) -> Amount {
  claim is_nearest(
    result.units,
    annual.units * work.effort.units * work.dates.days_through(day),
    1_000_000 * work.year_length,
  )

  worked = work.effort.units * work.dates.days_through(day)
  annual.mul_div(worked, money.whole * work.year_length, :half_up)
    else panic("a share is at most the salary")
}
