// What follows from the worksheet's rules, whatever groups are named. None of this runs.
part of worksheet

// This is what `calculate` claims of each year.
spec fn is_sheet_for(policy: Policy, year: Year, sheet: YearSheet) -> Bool {
  is_right_year(policy, year, sheet)
    and adds_back_up(year, sheet)
    and keeps_to_the_caps(year, sheet)
}

spec fn differ_only_in_group(a: Item, b: Item) -> Bool {
  a.amount == b.amount
    and a.dates == b.dates
    and if a.kind is :salary(effort, _) {
      b.kind is :salary(other, _) and other == effort
    } else {
      b.kind == a.kind
    }
}

// A line is charged the same over its year, whatever group it names, and however the groups of the
// other lines divide that year.
pub proof fn groups_change_no_charge(
  policy: Policy,
  year: Year,
  sheet: YearSheet,
  other_year: Year,
  other_sheet: YearSheet,
  index: Int,
) {
  require is_sheet_for(policy, year, sheet), is_sheet_for(policy, other_year, other_sheet)
  require year.dates == other_year.dates, 0 <= index < min(year.items.size, other_year.items.size)
  require differ_only_in_group(year.items[index], other_year.items[index])
  claim sheet.parts.sum(part => charged_in(part, index))
    == other_sheet.parts.sum(part => charged_in(part, index))

  charge_ignores_the_parts(policy, year, sheet, index)
  charge_ignores_the_parts(policy, other_year, other_sheet, index)
}

// What the caps allow of a salary, in salary days, taking one day at a time up to `last`.
spec fn allowed_through(policy: Policy, annual: Amount, dates: Span, last: Int) -> Int {
  decreases last - dates.first + 1

  if last < dates.first { return 0 }
  earlier = allowed_through(policy, annual, dates, last - 1)
  if last > dates.last { return earlier }
  earlier
    + (if policy.caps.on(last) is some(cap) { min(annual.units, cap.units) } else { annual.units })
}

proof fn charge_ignores_the_parts(policy: Policy, year: Year, sheet: YearSheet, index: Int) {
  require is_sheet_for(policy, year, sheet), 0 <= index < year.items.size

  spec item = year.items[index]
  spec charged = sheet.parts.sum(part => charged_in(part, index))
  claim if item.kind is :salary(effort, _) {
    allowed = effort.units * allowed_through(policy, item.amount, item.dates, year.dates.last)
    money.is_nearest(charged, allowed, 1_000_000 * year.length())
  } else {
    charged == item.amount.units
  }

  if item.kind is :salary(_, _) {
    allowed_so_far(policy, year, item, sheet.parts, sheet.parts.size)
  } else {
    sum_same(sheet.parts, part => charged_in(part, index), part => paid_in(part, index))
  }
}

proof fn allowed_so_far(policy: Policy, year: Year, item: Item, parts: [Part], count: Int) {
  require tiles(parts.map(part => part.period), year.dates), year.dates.covers(item.dates)
  require 1 <= count <= parts.size, every part in parts { policy.governs(part.period) }
  claim allowed_through(policy, item.amount, item.dates, parts[count - 1].period.dates.last)
    == parts[..count].sum(part => {
      allowed_salary(item.amount, part.period) * item.dates.days_in(part.period.dates)
    })

  period = parts[count - 1].period
  allowed_in_period(policy, item, period, period.dates.last)
  if count > 1 { allowed_so_far(policy, year, item, parts, count - 1) }
}

proof fn allowed_in_period(policy: Policy, item: Item, period: Period, last: Int) {
  spec eve = period.dates.first - 1

  require policy.governs(period), eve <= last <= period.dates.last

  claim allowed_through(policy, item.amount, item.dates, last)
    == allowed_through(policy, item.amount, item.dates, eve)
      + allowed_salary(item.amount, period) * (
        item.dates.days_through(last) - item.dates.days_through(eve)
      )

  decreases last - eve

  if last > eve { allowed_in_period(policy, item, period, last - 1) }
}

// However much a person is paid, the sponsor's fringe stops at the group's rate on the cap.
// Rounding the salary and then its fringe can add less than a cent and a half.
pub proof fn fringe_stops_at_the_cap(policy: Policy, year: Year, part: Part, index: Int) {
  require is_right_part(policy, year, part), 0 <= index < year.items.size

  spec item = year.items[index]
  spec share = part.shares[index]
  claim if item.kind is :salary(effort, _)
      and part.period.terms.cap is some(cap)
      and share.fringe is some(fringe) {
    on_the_cap =
      cap.units * effort.units * item.dates.days_in(part.period.dates) * fringe.rate.units
    (2 * fringe.charged.units - 3) * 1_000_000 * 1_000_000 * year.length() < 2 * on_the_cap
  }

  if item.kind is :salary(effort, _)
      and part.period.terms.cap is some(cap)
      and share.fringe is some(fringe) {
    day_count = item.dates.days_in(part.period.dates)
    most = cap.units * effort.units * day_count
    two_roundings(
      most,
      1_000_000 * year.length(),
      share.charged.units,
      fringe.rate.units,
      fringe.charged.units,
    )
  }
}

proof fn two_roundings(most: Int, out_of: Int, salary: Int, rate: Int, fringe: Int) {
  require out_of > 0, 0 <= rate <= 1_000_000
  require (salary - 1) * out_of < most, money.is_nearest(fringe, salary * rate, 1_000_000)
  claim (2 * fringe - 3) * 1_000_000 * out_of < 2 * most * rate
}
