// Dividing money by days.
//
// A period's share is the rounded running total at its end, less the rounded running total at its
// start. So the roundings cancel, and the shares add back up however many periods there are.
import ./days { Span, YearLength }
import ./money { Amount, Effort, Usd, is_nearest }

// Whether `cents` is less than a cent away from the fraction.
pub spec fn is_within_a_cent(cents: Int, numerator: Int, denominator: Int) -> Bool {
  (cents - 1) * denominator < numerator < (cents + 1) * denominator
}

// The share of a cost, spread evenly over `dates`, that falls in `period`.
pub fn cost_share(amount: Amount, dates: Span, period: Span) -> Amount {
  claim is_within_a_cent(result.units, amount.units * dates.days_in(period), dates.days())

  spent_through(amount, dates, period.last) - spent_through(amount, dates, period.first - 1)
}

pub fn spent_through(amount: Amount, dates: Span, day: Int) -> Amount {
  claim is_nearest(result.units, amount.units * dates.days_through(day), dates.days())

  amount.mul_div(dates.days_through(day), dates.days(), :half_up)
    else panic("a share is at most the amount")
}

// Someone's time on the project. Each of its days earns 1/year_length of a year's pay.
pub data Work { effort: Effort, dates: Span, year_length: YearLength }
  where dates.days() <= year_length

// An annual salary in cents, counted once for each day worked. Days at different salaries can be
// added up exactly in this form.
pub type SalaryDays = i128

pub fn Work.salary_days(self, annual: Amount, period: Span) -> SalaryDays {
  claim result == annual.units * @dates.days_in(period)

  i128(annual.units) * @dates.days_in(period)
}

// The pay for the work that falls in `period`, when the running total has reached `before`.
pub fn salary_share(annual: Amount, work: Work, period: Span, before: SalaryDays) -> Amount {
  require before >= 0
  claim is_within_a_cent(
    result.units,
    annual.units * work.effort.units * work.dates.days_in(period),
    1_000_000 * work.year_length,
  )

  claim result.units
    == work.cents_for(before + annual.units * work.dates.days_in(period)) - work.cents_for(before)

  work.pay_for(before + work.salary_days(annual, period)) - work.pay_for(before)
}

// The pay for the work that falls in `period`, rounded down and rounded up.
pub fn Work.whole_cents(self, annual: Amount, period: Span) -> (Amount, Amount) {
  claim result.0.units == @cents_below(annual.units * @dates.days_in(period))
  claim result.1.units == @cents_above(annual.units * @dates.days_in(period))

  exact = @salary_days(annual, period) * @effort.units
  out_of = money.whole * @year_length
  (Usd.units(Int(exact / out_of)), Usd.units(Int((exact + out_of - 1) / out_of)))
}

pub fn Work.pay_for(self, salary_days: SalaryDays) -> Amount {
  require salary_days >= 0
  claim result.units == @cents_for(salary_days)

  cents = (salary_days * @effort.units).div_round(money.whole * @year_length, :half_up)
    else panic("a year has days")
  Usd.units(Int(cents))
}

pub spec fn Work.cents_for(self, salary_days: Int) -> Int {
  opaque

  claim is_nearest(result, salary_days * @effort.units, 1_000_000 * @year_length)

  (2 * salary_days * @effort.units + 1_000_000 * @year_length).floor_div(2_000_000 * @year_length)
}

pub spec fn Work.cents_below(self, salary_days: Int) -> Int {
  (salary_days * @effort.units).floor_div(1_000_000 * @year_length)
}

pub spec fn Work.cents_above(self, salary_days: Int) -> Int {
  (salary_days * @effort.units + 1_000_000 * @year_length - 1).floor_div(1_000_000 * @year_length)
}
