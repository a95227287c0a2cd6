// What a worksheet has to satisfy. These are only used in claims, and never run.
part of worksheet

spec fn is_right_year(policy: Policy, year: Year, sheet: YearSheet) -> Bool {
  periods = sheet.parts.map(part => part.period)
  tiles(periods, year.dates)
    and follows_what_changes(policy, year, periods)
    and every part in sheet.parts {
      policy.governs(part.period) and is_right_part(policy, year, part)
    }
}

// Only the groups that the year's salaries name can divide it, and each of them does.
spec fn follows_what_changes(policy: Policy, year: Year, periods: [Period]) -> Bool {
  (every period in periods { has_steady_fringe(policy, year, period.dates) })
    and every at in 1..periods.size {
      periods[at].terms != periods[at - 1].terms or any item in year.items {
        item.kind is :salary(_, some(group))
          and policy.fringe_rate(group, periods[at].dates.first)
            != policy.fringe_rate(group, periods[at - 1].dates.last)
      }
    }
}

spec fn has_steady_fringe(policy: Policy, year: Year, dates: Span) -> Bool {
  every item in year.items {
    if item.kind is :salary(_, some(group)) { policy.has_one_fringe_rate(group, dates) }
  }
}

spec fn is_right_part(policy: Policy, year: Year, part: Part) -> Bool {
  totals = part.totals
  part.shares.size == year.items.size
    and (every at in 0..year.items.size {
      is_right_share(policy, year, year.items[at], part.period, part.shares[at])
        and has_right_fringe(policy, year.items[at], part.period.dates, part.shares[at])
    })
    and totals.direct.units == part.shares.sum(share => share.charged_with_fringe())
    and totals.eligible.units == part.shares.sum(share => share.eligible_with_fringe())
    and money.is_nearest(
      totals.overhead.units,
      totals.eligible.units * part.period.terms.rate.units,
      1_000_000,
    )
}

spec fn is_right_share(
  policy: Policy,
  year: Year,
  item: Item,
  period: Period,
  share: Share,
) -> Bool {
  day_count = item.dates.days_in(period.dates)
  is_spread_evenly = proration.is_within_a_cent(
    share.charged.units,
    item.amount.units * day_count,
    item.dates.days(),
  )
  match item.kind {
    :cost(category) => {
      is_spread_evenly
        and if policy.excluded.has(category) {
          share.treatment is :excluded and share.eligible == 0
        } else {
          share.treatment is :in_full and share.eligible == share.charged
        }
    }
    :salary(effort, _) => {
      share.eligible == share.charged
        and shows_its_cap(item.amount, period.terms.cap, share.treatment)
        and proration.is_within_a_cent(
          share.paid(),
          item.amount.units * effort.units * day_count,
          1_000_000 * year.length(),
        )
        and proration.is_within_a_cent(
          share.charged.units,
          allowed_salary(item.amount, period) * effort.units * day_count,
          1_000_000 * year.length(),
        )
        and (day_count == 0 or period.terms.cap is not none or policy.caps.entries.is_empty())
    }
    :subaward(key) => {
      is_spread_evenly
        and (day_count == 0 or period.terms.threshold is not none)
        and share.eligible <= share.charged
        and share.treatment is :allowance(drawn_on, _)
        and drawn_on == key
    }
  }
}

// Just a salary that names a group has fringe, in the parts that it's paid in. That's at the rate
// which its group has on each of those days.
spec fn has_right_fringe(policy: Policy, item: Item, dates: Span, share: Share) -> Bool {
  :salary(_, some(group)) = item.kind else return share.fringe is none
  if item.dates.days_in(dates) == 0 { return share.fringe is none }
  some(fringe) = share.fringe else return false
  (every day in dates.first..=dates.last { policy.fringe_rate(group, day) == fringe.rate })
    and money.is_nearest(fringe.charged.units, share.charged.units * fringe.rate.units, 1_000_000)
    and money.is_nearest(fringe.on_excess.units, share.over_cap() * fringe.rate.units, 1_000_000)
    and fringe.is_excluded == policy.excluded.has("fringe")
}

// The fringe on the excess is in neither of these.
spec fn Share.charged_with_fringe(self) -> Int {
  @charged.units + (if @fringe is some(fringe) { fringe.charged.units } else { 0 })
}

spec fn Share.eligible_with_fringe(self) -> Int {
  @eligible.units
    + (if @fringe is some(fringe) and not fringe.is_excluded { fringe.charged.units } else { 0 })
}

spec fn Share.fringe_over_cap(self) -> Int {
  if @fringe is some(fringe) { fringe.on_excess.units } else { 0 }
}

spec fn fringe_in(part: Part, index: Int) -> Int {
  if part.shares.get(index) is some(share) and share.fringe is some(fringe) {
    fringe.charged.units
  } else {
    0
  }
}

// Someone who's paid at or under the cap has no excess. Anyone else's share names the cap in force.
spec fn shows_its_cap(annual: Amount, cap: Amount?, treatment: Treatment) -> Bool {
  if cap is some(limit) and annual > limit {
    treatment is :capped(shown, _) and shown == limit
  } else {
    treatment is :in_full
  }
}

// Over the year's parts, each item comes to exactly what the budget says. For a salary, that's the
// pay for the person's time, to the nearest cent, counting both what's charged and any excess.
spec fn adds_back_up(year: Year, sheet: YearSheet) -> Bool {
  every index in 0..year.items.size {
    is_whole_amount(year, year.items[index], sheet.parts.sum(part => paid_in(part, index)))
  }
}

spec fn is_whole_amount(year: Year, item: Item, cents: Int) -> Bool {
  if item.kind is :salary(effort, _) {
    money.is_nearest(
      cents,
      item.amount.units * effort.units * item.dates.days(),
      1_000_000 * year.length(),
    )
  } else {
    cents == item.amount.units
  }
}

spec fn Share.over_cap(self) -> Int {
  if @treatment is :capped(_, excess) { excess.units } else { 0 }
}

spec fn Share.paid(self) -> Int { @charged.units + @over_cap() }

spec fn paid_in(part: Part, index: Int) -> Int {
  if part.shares.get(index) is some(share) { share.paid() } else { 0 }
}

// Over the whole year, a salary is charged just what the caps allow, to the nearest cent, however
// often they change.
spec fn keeps_to_the_caps(year: Year, sheet: YearSheet) -> Bool {
  every index in 0..year.items.size { keeps_line_to_the_caps(year, index, sheet.parts) }
}

spec fn keeps_line_to_the_caps(year: Year, index: Int, parts: [Part]) -> Bool {
  some(item) = year.items.get(index) else return true
  :salary(effort, _) = item.kind else return true
  charged = parts.sum(part => charged_in(part, index))
  allowed = effort.units * parts.sum(part => {
    allowed_salary(item.amount, part.period) * item.dates.days_in(part.period.dates)
  })

  money.is_nearest(charged, allowed, 1_000_000 * year.length())
}

spec fn allowed_salary(annual: Amount, period: Period) -> Int {
  if period.terms.cap is some(cap) { min(annual.units, cap.units) } else { annual.units }
}

spec fn charged_in(part: Part, index: Int) -> Int {
  if part.shares.get(index) is some(share) { share.charged.units } else { 0 }
}

// Whether `eligible` is the first dollars of `charged`, when the subaward has already `spent` some.
spec fn is_first_dollars(threshold: Int, spent: Int, charged: Int, eligible: Int) -> Bool {
  charged >= 0 and eligible == min(charged, max(threshold - spent, 0))
}

// No subaward has a day in a period that has no threshold.
spec fn threshold_in(period: Period) -> Int {
  if period.terms.threshold is some(threshold) { threshold.units } else { 0 }
}

spec fn has_one_threshold(policy: Policy) -> Bool { policy.subaward_threshold is not :dated(_) }

spec fn threshold_of(policy: Policy) -> Int {
  if policy.subaward_threshold is :fixed(threshold) { threshold.units } else { 0 }
}

// These add up one subaward's cents.
spec fn Share.charged_to(self, key: Text) -> Int {
  if @treatment is :allowance(drawn_on, _) and drawn_on == key { @charged.units } else { 0 }
}

spec fn Share.eligible_of(self, key: Text) -> Int {
  if @treatment is :allowance(drawn_on, _) and drawn_on == key { @eligible.units } else { 0 }
}

spec fn Part.charged_to(self, key: Text) -> Int { @shares.sum(share => share.charged_to(key)) }
spec fn Part.eligible_of(self, key: Text) -> Int { @shares.sum(share => share.eligible_of(key)) }
spec fn YearSheet.charged_to(self, key: Text) -> Int { @parts.sum(part => part.charged_to(key)) }
spec fn YearSheet.eligible_of(self, key: Text) -> Int { @parts.sum(part => part.eligible_of(key)) }

// For each part of a year, given all the years before it.
spec fn each_part_keeps_to_its_threshold(earlier: [YearSheet], parts: [Part]) -> Bool {
  every at, part in parts {
    every key: Text {
      is_first_dollars(
        threshold_in(part.period),
        earlier.sum(sheet => sheet.charged_to(key))
          + parts[..at].sum(other => other.charged_to(key)),
        part.charged_to(key),
        part.eligible_of(key),
      )
    }
  }
}

// A subaward earns overhead on no less than it would if the lowest threshold that it's charged
// under applied throughout, and on no more than it would with the highest.
spec fn earns_between_its_thresholds(sheets: [YearSheet], key: Text) -> Bool {
  charged = sheets.sum(sheet => sheet.charged_to(key))
  eligible = sheets.sum(sheet => sheet.eligible_of(key))
  every low: Int {
    every high: Int {
      if 0 <= low <= high
          and every sheet in sheets { is_charged_under(sheet.parts, key, low, high) } {
        min(charged, low) <= eligible <= min(charged, high)
      }
    }
  }
}

spec fn is_charged_under(parts: [Part], key: Text, low: Int, high: Int) -> Bool {
  every part in parts {
    part.charged_to(key) == 0 or low <= threshold_in(part.period) <= high
  }
}

// For the end of each part of a year, given all the years before it.
spec fn running_totals_count_first_dollars(
  policy: Policy,
  earlier: [YearSheet],
  parts: [Part],
) -> Bool {
  every count in 0..=parts.size {
    every key: Text {
      is_first_dollars(
        threshold_of(policy),
        0,
        earlier.sum(sheet => sheet.charged_to(key))
          + parts[..count].sum(part => part.charged_to(key)),
        earlier.sum(sheet => sheet.eligible_of(key))
          + parts[..count].sum(part => part.eligible_of(key)),
      )
    }
  }
}

// A line has what's left of its part's threshold after all of its subaward's spending in earlier
// years, in earlier parts of its year, and in earlier lines of its part.
spec fn each_line_shows_what_is_left(earlier: [YearSheet], parts: [Part]) -> Bool {
  every at, part in parts {
    every line, share in part.shares {
      if share.treatment is :allowance(key, _) {
        spent = earlier.sum(sheet => sheet.charged_to(key))
          + parts[..at].sum(other => other.charged_to(key))
          + part.shares[..line].sum(other => other.charged_to(key))
        draws_on(share, max(threshold_in(part.period) - spent, 0))
      }
    }
  }
}

spec fn draws_on(share: Share, left: Int) -> Bool {
  share.treatment is :allowance(_, shown)
    and shown.units == left
    and share.eligible.units == min(share.charged.units, left)
}

// Whether the policy has a rate for every day, a cap for every day of salary if it has caps at all,
// a fringe rate for every day of a salary that names a group, and a threshold for every day of a
// subaward.
spec fn is_covered(policy: Policy, year: Year) -> Bool {
  (every day in year.dates.first..=year.dates.last { policy.rates.on(day) is not none })
    and every item in year.items { has_terms_for(policy, item) }
}

spec fn has_terms_for(policy: Policy, item: Item) -> Bool {
  match item.kind {
    :cost(_) => true
    :salary(_, group) => every day in item.dates.first..=item.dates.last {
      (policy.caps.entries.is_empty() or policy.caps.on(day) is not none)
        and if group is some(named) { policy.fringe_rate(named, day) is not none }
    }
    :subaward(_) => every day in item.dates.first..=item.dates.last {
      policy.subaward_threshold.on(day) is not none
    }
  }
}
