// Why a line that the terms cover can be priced, and why its shares add back up. Nothing here is a
// rule, and none of it runs.
part of worksheet

spec fn can_price(policy: Policy, item: Item, period: Period) -> Bool {
  match item.kind {
    :cost(_) => true
    :salary(_, group) => {
      has_cap = policy.caps.entries.is_empty() or period.terms.cap is not none
      has_fringe_rate = if group is some(named) {
        policy.fringe_rate(named, period.dates.first) is not none
      } else {
        true
      }

      item.dates.days_in(period.dates) == 0 or (has_cap and has_fringe_rate)
    }
    :subaward(_) => {
      policy.subaward_threshold is not :absent
        and (item.dates.days_in(period.dates) == 0 or period.terms.threshold is not none)
    }
  }
}

proof fn covered_item_has_a_price(policy: Policy, item: Item, period: Period) {
  require policy.governs(period)
  require if item.kind is :salary(_, some(group)) {
    policy.has_one_fringe_rate(group, period.dates)
  }

  claim if has_terms_for(policy, item) { can_price(policy, item, period) }
}

// Each share is a step in its line's running total, so the shares add up to where that ends.
spec fn is_part_step(year: Year, periods: [Period], at: Int, part: Part) -> Bool {
  part.shares.size == year.items.size and every index in 0..year.items.size {
    is_step(year, year.items[index], periods, at, part.shares[index])
  }
}

spec fn is_step(year: Year, item: Item, periods: [Period], at: Int, share: Share) -> Bool {
  if not (0 <= at < periods.size) { return false }
  if item.kind is :salary(effort, _) {
    if item.dates.days() > year.length() { return false }
    work = Work { effort, dates: item.dates, year_length: year.length() }
    is_salary_step(Salary { annual: item.amount, work }, periods, at, share)
  } else {
    dates = periods[at].dates
    share.paid() == spent_through(item, dates.last) - spent_through(item, dates.first - 1)
  }
}

spec fn spent_through(item: Item, day: Int) -> Int {
  proration.spent_through(item.amount, item.dates, day).units
}

spec fn is_salary_step(salary: Salary, periods: [Period], at: Int, share: Share) -> Bool {
  share.paid() == salary.through(:paid, periods, at + 1) - salary.through(:paid, periods, at)
    and share.charged.units
      == salary.through(:allowed, periods, at + 1) - salary.through(:allowed, periods, at)
}

proof fn steps_add_up(year: Year, periods: [Period], sheet: YearSheet) {
  require tiles(periods, year.dates), sheet.parts.size == periods.size
  require every at in 0..periods.size {
    sheet.parts[at].period == periods[at] and is_part_step(year, periods, at, sheet.parts[at])
  }

  claim adds_back_up(year, sheet) and keeps_to_the_caps(year, sheet)

  prove every index in 0..year.items.size {
    is_whole_amount(year, year.items[index], sheet.parts.sum(part => paid_in(part, index)))
      and keeps_line_to_the_caps(year, index, sheet.parts)
  } by {
    line_adds_up(year, index, periods, sheet.parts)
  }
}

spec fn line_takes_steps(year: Year, index: Int, periods: [Period], parts: [Part]) -> Bool {
  0 <= index < year.items.size and parts.size == periods.size and every at in 0..periods.size {
    parts[at].period == periods[at]
      and index < parts[at].shares.size
      and is_step(year, year.items[index], periods, at, parts[at].shares[index])
  }
}

proof fn line_adds_up(year: Year, index: Int, periods: [Period], parts: [Part]) {
  require tiles(periods, year.dates), line_takes_steps(year, index, periods, parts)
  claim is_whole_amount(year, year.items[index], parts.sum(part => paid_in(part, index)))
  claim keeps_line_to_the_caps(year, index, parts)

  item = year.items[index]
  if item.kind is :salary(effort, _) {
    work = Work { effort, dates: item.dates, year_length: year.length() }
    salary = Salary { annual: item.amount, work }
    salary_so_far(year, index, salary, periods, parts, periods.size)
    days_so_far(salary, year.dates, periods, periods.size)
    salaries.shares_add_up(salary, :paid, periods)
    salaries.shares_add_up(salary, :allowed, periods)
  } else {
    cost_so_far(year, index, periods, parts, periods.size)
  }
}

proof fn cost_so_far(year: Year, index: Int, periods: [Period], parts: [Part], count: Int) {
  require tiles(periods, year.dates), line_takes_steps(year, index, periods, parts)
  require 1 <= count <= periods.size, year.items[index].kind is not :salary(_, _)
  claim parts[..count].sum(part => paid_in(part, index))
    == spent_through(year.items[index], periods[count - 1].dates.last)

  if count > 1 { cost_so_far(year, index, periods, parts, count - 1) }
}

proof fn days_so_far(salary: Salary, year: Span, periods: [Period], count: Int) {
  require tiles(periods, year), year.covers(salary.work.dates), 1 <= count <= periods.size
  claim periods[..count].sum(period => salary.days_of(:paid, period))
    == salary.annual.units * salary.work.dates.days_through(periods[count - 1].dates.last)

  if count > 1 { days_so_far(salary, year, periods, count - 1) }
}

proof fn salary_so_far(
  year: Year,
  index: Int,
  salary: Salary,
  periods: [Period],
  parts: [Part],
  count: Int,
) {
  require line_takes_steps(year, index, periods, parts), 0 <= count <= periods.size

  spec item = year.items[index]
  spec work = salary.work

  require item.kind is :salary(effort, _) and effort == work.effort, salary.annual == item.amount
  require work.dates == item.dates, work.year_length == year.length()

  claim parts[..count].sum(part => paid_in(part, index))
    == salary.through(:paid, periods, count) - salary.through(:paid, periods, 0)
  claim parts[..count].sum(part => charged_in(part, index))
    == salary.through(:allowed, periods, count) - salary.through(:allowed, periods, 0)
  claim periods[..count].sum(period => salary.days_of(:allowed, period))
    == parts[..count].sum(part => {
      allowed_salary(item.amount, part.period) * item.dates.days_in(part.period.dates)
    })

  if count > 0 {
    salary_so_far(year, index, salary, periods, parts, count - 1)
  }
}
