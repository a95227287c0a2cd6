// Why a salary's shares add back up, and why no excess is negative. None of this runs.
part of salaries

// A period's exact amount, in salary days.
pub spec fn Salary.days_of(self, total: Total, period: Period) -> Int {
  @annual_for(total, period).units * @work.dates.days_in(period.dates)
}

spec fn Salary.turn_of(self, period: Period) -> Turn {
  if @exceeded_cap(period) is none {
    :within_cap
  } else if @work.cents_above(@days_of(:allowed, period))
      > @work.cents_below(@days_of(:paid, period)) {
    :barely_capped
  } else {
    :capped
  }
}

spec fn Salary.turn_days(self, total: Total, turn: Turn, periods: [Period]) -> Int {
  periods.sum(period => if @turn_of(period) == turn { @days_of(total, period) } else { 0 })
}

spec fn Salary.low(self, period: Period) -> Int {
  if @turn_of(period) is :barely_capped { @work.cents_below(@days_of(:paid, period)) } else { 0 }
}

spec fn Salary.high(self, period: Period) -> Int {
  if @turn_of(period) is :barely_capped { @work.cents_above(@days_of(:paid, period)) } else { 0 }
}

spec fn Salary.lows(self, periods: [Period]) -> Int { periods.sum(period => @low(period)) }
spec fn Salary.highs(self, periods: [Period]) -> Int { periods.sum(period => @high(period)) }

// How far the barely capped periods move a running total, in cents.
spec fn Salary.barely_capped_total(self, total: Total, periods: [Period]) -> Int {
  before = @turn_days(total, :within_cap, periods)
  @work.cents_for(before + @turn_days(total, :barely_capped, periods)) - @work.cents_for(before)
}

spec fn Salary.odd_cents_share(self, total: Total, periods: [Period], at: Int) -> Int {
  if not (0 <= at < periods.size) { return 0 }
  left = @barely_capped_total(total, periods) - @highs(periods[..at]) - @lows(periods[at + 1..])
  min(max(left, @low(periods[at])), @high(periods[at]))
}

spec fn Salary.before_capped(self, total: Total, periods: [Period]) -> Int {
  @turn_days(total, :within_cap, periods) + @turn_days(total, :barely_capped, periods)
}

// The cents that the first `count` periods come to, with a term for each turn.
pub spec fn Salary.through(self, total: Total, periods: [Period], count: Int) -> Int {
  opaque

  if not (0 <= count <= periods.size) { return 0 }
  before = @before_capped(total, periods)
  @work.cents_for(@turn_days(total, :within_cap, periods[..count]))
    + min(@highs(periods[..count]), @barely_capped_total(total, periods) - @lows(periods[count..]))
    + @work.cents_for(before + @turn_days(total, :capped, periods[..count]))
    - @work.cents_for(before)
}

spec fn Salary.step(self, total: Total, periods: [Period], at: Int) -> Int {
  if not (0 <= at < periods.size) { return 0 }
  turn = @turn_of(periods[at])
  if turn is :barely_capped { return @odd_cents_share(total, periods, at) }
  before = @turn_days(total, turn, periods[..at])
    + (if turn is :capped { @before_capped(total, periods) } else { 0 })
  @work.cents_for(before + @days_of(total, periods[at])) - @work.cents_for(before)
}

proof fn step_is_share(salary: Salary, total: Total, periods: [Period], at: Int) {
  require 0 <= at < periods.size
  claim salary.through(total, periods, at + 1) - salary.through(total, periods, at)
    == salary.step(total, periods, at)

  prove salary.low(periods[at]) <= salary.high(periods[at])
}

// The shares start from nothing, and end at the year's total, rounded once.
pub proof fn shares_add_up(salary: Salary, total: Total, periods: [Period]) {
  claim salary.through(total, periods, 0) == 0
  claim salary.through(total, periods, periods.size)
    == salary.work.cents_for(periods.sum(period => salary.days_of(total, period)))

  turns_add_up(salary, total, periods)
  odd_cents_fit(salary, total, periods)
}

proof fn turns_add_up(salary: Salary, total: Total, periods: [Period]) {
  claim periods.sum(period => salary.days_of(total, period))
    == salary.before_capped(total, periods) + salary.turn_days(total, :capped, periods)

  if periods.size > 0 { turns_add_up(salary, total, periods[..periods.size - 1]) }
}

proof fn odd_cents_fit(salary: Salary, total: Total, periods: [Period]) {
  claim salary.lows(periods) <= salary.barely_capped_total(total, periods) <= salary.highs(periods)

  between_whole_cents(salary, total, periods)
}

proof fn between_whole_cents(salary: Salary, total: Total, periods: [Period]) {
  spec out_of = 1_000_000 * salary.work.year_length
  claim salary.lows(periods) * out_of
    <= salary.turn_days(total, :barely_capped, periods) * salary.work.effort.units
    <= salary.highs(periods) * out_of

  if periods.size > 0 {
    between_whole_cents(salary, total, periods[..periods.size - 1])
  }
}

// A period is never charged more than it's paid, and within the cap it's charged just that.
pub proof fn allowed_is_at_most_paid(salary: Salary, periods: [Period], at: Int) {
  require 0 <= at < periods.size

  spec paid = salary.through(:paid, periods, at + 1) - salary.through(:paid, periods, at)
  spec allowed = salary.through(:allowed, periods, at + 1) - salary.through(:allowed, periods, at)
  claim allowed <= paid
  claim if salary.exceeded_cap(periods[at]) is none { allowed == paid }

  step_is_share(salary, :paid, periods, at)
  step_is_share(salary, :allowed, periods, at)
  totals_compare(salary, periods)
  totals_compare(salary, periods[..at])
  work = salary.work
  match salary.turn_of(periods[at]) {
    :within_cap => {}
    :barely_capped => {
      spec before = salary.turn_days(:paid, :within_cap, periods)
      rounding_keeps_order(
        work,
        before + salary.turn_days(:allowed, :barely_capped, periods),
        before + salary.turn_days(:paid, :barely_capped, periods),
      )
    }
    :capped => {
      // Neither step can cross the whole cent that lies between them.
      capped_step_is_close(salary, :paid, periods, at)
      capped_step_is_close(salary, :allowed, periods, at)
    }
  }
}

proof fn capped_step_is_close(salary: Salary, total: Total, periods: [Period], at: Int) {
  require 0 <= at < periods.size, salary.turn_of(periods[at]) is :capped

  spec salary_days = salary.days_of(total, periods[at])
  claim salary.work.cents_below(salary_days)
    <= salary.step(total, periods, at)
    <= salary.work.cents_above(salary_days)
}

proof fn rounding_keeps_order(work: Work, less: Int, more: Int) {
  require less <= more
  claim work.cents_for(less) <= work.cents_for(more)
}

proof fn totals_compare(salary: Salary, periods: [Period]) {
  claim salary.turn_days(:allowed, :within_cap, periods)
    == salary.turn_days(:paid, :within_cap, periods)
  claim salary.turn_days(:allowed, :barely_capped, periods)
    <= salary.turn_days(:paid, :barely_capped, periods)

  if periods.size > 0 { totals_compare(salary, periods[..periods.size - 1]) }
}
