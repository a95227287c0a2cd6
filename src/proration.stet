// Dividing money by days.
//
// A period's share is the rounded running total at its end, less the rounded running total at its
// start. So the roundings cancel, and the shares add back up however many periods there are.
import ./days { Span }
import ./money { Amount, is_nearest }

// The share of a cost, spread evenly over `dates`, that falls in `period`.
pub fn cost_share(amount: Amount, dates: Span, period: Span) -> Amount {
  spent_through(amount, dates, period.last) - spent_through(amount, dates, period.first - 1)
}

fn spent_through(amount: Amount, dates: Span, day: Int) -> Amount {
  claim is_nearest(result.units, amount.units * dates.days_through(day), dates.days())

  amount.mul_div(dates.days_through(day), dates.days(), :half_up)
    else panic("a share is at most the amount")
}
