// Works out each year's eligible spending and overhead, and keeps every step for the report.
part rules, consequences, lemmas, subaward_lemmas

import ./allowances { Allowances }
import ./budget { Item, Year }
import ./days { Day, Span }
import ./money { Amount, FringeRate, Usd }
import ./policy { Gap, Period, Policy, tiles }
import ./proration { Work }
import ./salaries { Salary }

// The rule that decided how much of a share is eligible.
pub type Treatment =
  | in_full
  | excluded
  | capped(cap: Amount, excess: Amount)
  | allowance(key: Text, left_before: Amount)

// The benefits on a salary's share. What's on its excess is in none of the totals.
pub data Fringe { rate: FringeRate, charged: Amount, on_excess: Amount, is_excluded: Bool }

// What one item costs in one period. A salary's `charged` and `eligible` leave out its fringe.
pub data Share { charged: Amount, eligible: Amount, treatment: Treatment, fringe: Fringe? = none }

pub data Totals { direct: Usd, eligible: Usd, overhead: Usd }

// `shares` has one entry for each of the year's items, in the same order.
pub data Part { period: Period, shares: List<Share>, totals: Totals }

pub data YearSheet { parts: List<Part> }

pub fn Totals.cost(self) -> Usd {
  claim result.units == @direct.units + @overhead.units

  @direct + @overhead
}

pub fn add_up(all: [Totals]) -> Totals {
  claim result.direct.units == all.sum(totals => totals.direct.units)
  claim result.eligible.units == all.sum(totals => totals.eligible.units)
  claim result.overhead.units == all.sum(totals => totals.overhead.units)

  Totals {
    direct: all.sum(totals => totals.direct),
    eligible: all.sum(totals => totals.eligible),
    overhead: all.sum(totals => totals.overhead),
  }
}

pub fn YearSheet.totals(self) -> Totals {
  claim result.direct.units == @parts.sum(part => part.totals.direct.units)
  claim result.eligible.units == @parts.sum(part => part.totals.eligible.units)
  claim result.overhead.units == @parts.sum(part => part.totals.overhead.units)

  add_up(@parts.map(part => part.totals))
}

// The salary above the cap, which is in none of the totals.
pub fn YearSheet.over_cap(self) -> Usd {
  claim result.units == @parts.sum(part => part.shares.sum(share => share.over_cap()))

  @parts.sum(part => part.shares.sum(share => Usd(share.excess())))
}

pub fn YearSheet.fringe_over_cap(self) -> Usd {
  claim result.units == @parts.sum(part => part.shares.sum(share => share.fringe_over_cap()))

  @parts.sum(part => part.shares.sum(share => share.excess_fringe()))
}

// What one of the year's items is charged over all of its parts, and then what its fringe is.
pub fn YearSheet.line_totals(self, index: Size) -> (Usd, Usd) {
  require every part in @parts { index < part.shares.size }
  claim result.0.units == @parts.sum(part => charged_in(part, index))
  claim result.1.units == @parts.sum(part => fringe_in(part, index))

  (
    @parts.sum(part => Usd(part.shares[index].charged)),
    @parts.sum(part => part.shares[index].charged_fringe()),
  )
}

fn Share.excess(self) -> Amount {
  if @treatment is :capped(_, excess) { excess } else { 0 }
}

pub fn Fringe.eligible(self) -> Amount {
  if @is_excluded { 0 } else { @charged }
}

fn Share.charged_fringe(self) -> Usd { @fringe?.charged else 0 }

fn Share.eligible_fringe(self) -> Usd { @fringe?.eligible() else 0 }

fn Share.excess_fringe(self) -> Usd { @fringe?.on_excess else 0 }

// Returns a sheet for each year. The years have to be in date order, since that decides which of a
// subaward's dollars are its first.
pub fn calculate(policy: Policy, years: [Year]) -> List<YearSheet> {
  require every at in 1..years.size { years[at - 1].dates.last < years[at].dates.first }
  claim if (every year in years { is_covered(policy, year) }) { succeeds }
  claim if succeeds { result.size == years.size }
  claim if succeeds {
    every at in 0..years.size { is_right_year(policy, years[at], result[at]) }
  }

  claim if succeeds {
    every at in 0..years.size { adds_back_up(years[at], result[at]) }
  }

  claim if succeeds {
    every at in 0..years.size { keeps_to_the_caps(years[at], result[at]) }
  }

  // Each line of a subaward shows what's left of the threshold after all of the subaward's earlier
  // spending, and is eligible up to that.
  claim if succeeds {
    every at, sheet in result { each_line_shows_what_is_left(result[..at], sheet.parts) }
  }

  // In each part, a subaward earns overhead on just those of its dollars that are among its first,
  // up to the threshold in force there.
  claim if succeeds {
    every at, sheet in result { each_part_keeps_to_its_threshold(result[..at], sheet.parts) }
  }

  // From the grant's start to the end of any part, and so of any year, just a subaward's first
  // dollars have earned overhead, if there's one threshold. So they get the earliest parts' rates.
  claim if succeeds and has_one_threshold(policy) {
    every at, sheet in result {
      running_totals_count_first_dollars(policy, result[..at], sheet.parts)
    }
  }

  // Over the whole grant, no subaward earns overhead on more than its one threshold.
  claim if succeeds and has_one_threshold(policy) {
    every key: Text {
      result.sum(sheet => sheet.eligible_of(key)) <= threshold_of(policy)
    }
  }

  // Over the whole grant, the allowance never renews and isn't lost, however the threshold changes.
  claim if succeeds {
    every key: Text { earns_between_its_thresholds(result, key) }
  }

  var sheets = List<YearSheet>(), allowances = Allowances()
  for year in years {
    invariant every key: Text {
      allowances.spent_by(key).units == sheets.sum(sheet => sheet.charged_to(key))
    }

    next = calculate_year(policy, year, edit allowances)
    prove each_part_keeps_to_its_threshold(sheets, next.parts)
    sheets.push(next)
  }

  prove every key: Text { earns_between_its_thresholds(sheets, key) } by {
    grant_earns_between(sheets, key)
  }

  prove every at, sheet in sheets {
    if has_one_threshold(policy) { has_threshold_throughout(policy, sheet) }
  } by {
    one_threshold_is_in_every_part(policy, years[at], sheet)
  }

  proof if has_one_threshold(policy) { one_threshold_counts_first_dollars(policy, sheets) }
  sheets
}

fn calculate_year(policy: Policy, year: Year, edit allowances: Allowances) -> YearSheet {
  claim if is_covered(policy, year) { succeeds }
  claim if succeeds {
    is_right_year(policy, year, result) and adds_back_up(year, result)
  }

  claim if succeeds { keeps_to_the_caps(year, result) }
  claim if succeeds { parts_draw(old allowances, allowances, result.parts) }
  claim if succeeds { parts_show_what_is_left(old allowances, result.parts) }

  periods = policy.divide(year.dates, year.groups())
  prove follows_what_changes(policy, year, periods)
  var parts = List<Part>()
  for at, period in periods {
    invariant parts.size == at and every done in 0..at { parts[done].period == periods[done] }
    invariant every done in 0..at { is_part_step(year, periods, done, parts[done]) }
    invariant parts_draw(old allowances, allowances, parts)
    invariant parts_show_what_is_left(old allowances, parts)

    prove policy.terms_on(period.dates.first) == period.terms
    prove year.dates.covers(period.dates)
    prove every item in year.items {
      if has_terms_for(policy, item) { can_price(policy, item, period) }
    } by {
      covered_item_has_a_price(policy, item, period)
    }

    parts.push(calculate_part(policy, year, periods, at, edit allowances))
  }

  proof steps_add_up(year, periods, YearSheet { parts })
  YearSheet { parts }
}

fn calculate_part(
  policy: Policy,
  year: Year,
  periods: [Period],
  at: Size,
  edit allowances: Allowances,
) -> Part {
  require at < periods.size
  proved require has_steady_fringe(policy, year, periods[at].dates)
  claim if year.items.all(item => can_price(policy, item, periods[at])) { succeeds }
  claim if succeeds {
    result.period == periods[at] and is_right_part(policy, year, result)
  }

  claim if succeeds {
    shares_draw(periods[at], old allowances, allowances, result.shares)
  }

  claim if succeeds {
    shares_show_what_is_left(periods[at], old allowances, result.shares)
  }

  claim if succeeds { is_part_step(year, periods, at, result) }

  period = periods[at]
  var shares = List<Share>()
  for item in year.items {
    shares.push(share_of(policy, year, item, periods, at, edit allowances))
  }

  direct = shares.sum(share => Usd(share.charged) + share.charged_fringe())
  eligible = shares.sum(share => Usd(share.eligible) + share.eligible_fringe())
  overhead = money.overhead(eligible, period.terms.rate)
  Part { period, shares, totals: Totals { direct, eligible, overhead } }
}

fn share_of(
  policy: Policy,
  year: Year,
  item: Item,
  periods: [Period],
  at: Size,
  edit allowances: Allowances,
) -> Share {
  require at < periods.size
  proved require if item.kind is :salary(_, some(group)) {
    policy.has_one_fringe_rate(group, periods[at].dates)
  }

  claim if can_price(policy, item, periods[at]) { succeeds }
  claim if succeeds { is_right_share(policy, year, item, periods[at], result) }
  claim if succeeds { has_right_fringe(policy, item, periods[at].dates, result) }
  claim if succeeds { is_step(year, item, periods, at, result) }
  claim if succeeds {
    shares_draw(periods[at], old allowances, allowances, [result])
  }

  claim if succeeds {
    shares_show_what_is_left(periods[at], old allowances, [result])
  }

  period = periods[at]
  match item.kind {
    :cost(category) => cost_share(item, period, policy.excluded.has(category))
    :salary(effort, _) => {
      check_cap(policy, item, period)
      fringe_terms = fringe_terms_for(policy, year, item, period)
      work = Work { effort, dates: item.dates, year_length: year.length() }
      salary_share(Salary { annual: item.amount, work }, fringe_terms, periods, at)
    }
    :subaward(key) => {
      check_threshold(policy, year, item, period)
      subaward_share(item, key, period, edit allowances)
    }
  }
}

fn cost_share(item: Item, period: Period, is_excluded: Bool) -> Share {
  charged = proration.cost_share(item.amount, item.dates, period.dates)
  if is_excluded {
    Share { charged, eligible: 0, treatment: :excluded }
  } else {
    Share { charged, eligible: charged, treatment: :in_full }
  }
}

// If a sponsor has caps, a day without one is an oversight, and doesn't mean that pay is uncapped.
fn check_cap(policy: Policy, salary: Item, period: Period) {
  is_worked = salary.dates.days_in(period.dates) > 0
  if is_worked and period.terms.cap is none and not policy.caps.entries.is_empty() {
    fail Gap.no_cap(max(salary.dates.first, period.dates.first))
  }
}

data FringeTerms { rate: FringeRate, is_excluded: Bool }

// A salary has fringe only if it names a group, and only in the periods that it's paid in.
fn fringe_terms_for(policy: Policy, year: Year, salary: Item, period: Period) -> FringeTerms? {
  :salary(_, some(group)) = salary.kind else return none
  if salary.dates.days_in(period.dates) == 0 { return none }
  rate = policy.fringe_rate(group, period.dates.first)
    else fail Gap.no_fringe_rate(group, first_day_paid(year, group, period.dates))
  FringeTerms { rate, is_excluded: policy.excluded.has(budget.fringe_category) }
}

fn FringeTerms.fringe_on(self, charged: Amount, excess: Amount) -> Fringe {
  Fringe {
    rate: @rate,
    charged: money.fringe(charged, @rate),
    on_excess: money.fringe(excess, @rate),
    is_excluded: @is_excluded,
  }
}

fn salary_share(salary: Salary, fringe_terms: FringeTerms?, periods: [Period], at: Size) -> Share {
  require at < periods.size
  claim is_salary_step(salary, periods, at, result)

  proof salaries.allowed_is_at_most_paid(salary, periods, at)
  cap = salary.exceeded_cap(periods[at])
  paid = salary.share(:paid, periods, at)
  charged = if cap is none { paid } else { salary.share(:allowed, periods, at) }
  excess: Amount = paid - charged
  Share {
    charged,
    eligible: charged,
    treatment: if cap is some(exceeded) { :capped(exceeded, excess) } else { :in_full },
    fringe: fringe_terms?.fringe_on(charged, excess),
  }
}

// A subaward needs a threshold on just its own days.
fn check_threshold(policy: Policy, year: Year, subaward: Item, period: Period) {
  if policy.subaward_threshold is :absent { fail Gap.threshold_never_given }
  if period.terms.threshold is none and subaward.dates.days_in(period.dates) > 0 {
    fail Gap.no_threshold(first_day_of_a_subaward(year, period.dates))
  }
}

fn subaward_share(item: Item, key: Str, period: Period, edit allowances: Allowances) -> Share {
  // Every line has a share of every period. If this one has no threshold, then the subaward has no
  // days in it, or check_threshold would have refused it. So it's charged nothing.
  threshold = period.terms.threshold
    else return Share { charged: 0, eligible: 0, treatment: :allowance(key, 0) }
  charged = proration.cost_share(item.amount, item.dates, period.dates)
  left_before = allowances.left_for(key, threshold)
  eligible = allowances.spend(key, charged, threshold)
  Share { charged, eligible, treatment: :allowance(key, left_before) }
}

fn first_day_paid(year: Year, group: Str, dates: Span) -> Day {
  first_day_of(year, dates, item => item.kind is :salary(_, some(named)) and named == group)
}

fn first_day_of_a_subaward(year: Year, dates: Span) -> Day {
  first_day_of(year, dates, item => item.kind is :subaward(_))
}

// The first of these days that any such item covers, whatever order they're listed in.
fn first_day_of(year: Year, dates: Span, is_wanted: fn(Item) -> Bool) -> Day {
  var first = dates.last
  for item in year.items {
    if is_wanted(item) and item.dates.days_in(dates) > 0 {
      first = min(first, max(item.dates.first, dates.first))
    }
  }

  first
}
