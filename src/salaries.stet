// Dividing one salary among the periods of its year.
//
// It has two running totals, one of what's paid and one of what the caps allow, so each is rounded
// just once over the year. Both take the periods in the same turns, which keeps a period's allowed
// share from being rounded above its paid one.
part salary_lemmas

import ./money { Amount, Usd }
import ./policy { Period }
import ./proration { SalaryDays, Work }

pub data Salary { annual: Amount, work: Work }

pub type Total = paid | allowed

type Turn =
  | within_cap     // These go first, while the two totals still agree.
  | barely_capped  // What's paid and what's allowed lie between the same two cents.
  | capped         // There's a whole cent between them, so they can't be rounded past each other.

pub fn Salary.exceeded_cap(self, period: Period) -> Amount? {
  if period.terms.cap is some(cap) and @annual > cap { cap } else { none }
}

// The period's share of one of the totals.
pub fn Salary.share(self, total: Total, periods: [Period], at: Size) -> Amount {
  require at < periods.size
  claim result.units == @through(total, periods, at + 1) - @through(total, periods, at)
  claim proration.is_within_a_cent(
    result.units,
    @days_of(total, periods[at]) * @work.effort.units,
    1_000_000 * @work.year_length,
  )

  proof step_is_share(self, total, periods, at)
  period = periods[at]
  turn = @turn(period)
  if turn is :barely_capped { return @barely_capped_share(total, periods, at) }

  var before = @days_in_turn(total, turn, periods[..at])
  if turn is :capped {
    before += @days_in_turn(total, :within_cap, periods)
      + @days_in_turn(total, :barely_capped, periods)
  }

  proration.salary_share(@annual_for(total, period), @work, period.dates, before)
}

// A step in a running total could round what's allowed up and what's paid down. So these periods
// are rounded up, earliest first, until they have their turn's odd cents. What's paid has at least
// as many of those as what's allowed.
fn Salary.barely_capped_share(self, total: Total, periods: [Period], at: Size) -> Amount {
  require at < periods.size
  claim result.units == @odd_cents_share(total, periods, at)

  before = @days_in_turn(total, :within_cap, periods)
  after = before + @days_in_turn(total, :barely_capped, periods)
  left = Usd(@work.pay_for(after))
    - @work.pay_for(before)
    - periods[..at].sum(period => Usd(@barely_capped_cents(period).1))
    - periods[at + 1..].sum(period => Usd(@barely_capped_cents(period).0))
  (low, high) = @barely_capped_cents(periods[at])
  min(max(left, low), high)
}

// The two cents that a period lies between. They're zero for a period in another turn.
fn Salary.barely_capped_cents(self, period: Period) -> (Amount, Amount) {
  claim result.0.units == @low(period) and result.1.units == @high(period)

  if @turn(period) is :barely_capped { @work.whole_cents(@annual, period.dates) } else { (0, 0) }
}

fn Salary.turn(self, period: Period) -> Turn {
  claim result == @turn_of(period)

  cap = @exceeded_cap(period) else return :within_cap
  (_, most_allowed) = @work.whole_cents(cap, period.dates)
  (least_paid, _) = @work.whole_cents(@annual, period.dates)
  if most_allowed > least_paid { :barely_capped } else { :capped }
}

fn Salary.annual_for(self, total: Total, period: Period) -> Amount {
  if total is :allowed and @exceeded_cap(period) is some(cap) { cap } else { @annual }
}

fn Salary.days_in_turn(self, total: Total, turn: Turn, periods: [Period]) -> SalaryDays {
  claim result == @turn_days(total, turn, periods)

  periods.sum(period => {
    if @turn(period) == turn {
      @work.salary_days(@annual_for(total, period), period.dates)
    } else {
      0
    }
  })
}
