// How the rules for subawards follow from the allowances that the code keeps. Nothing here is a
// rule, and none of it runs.
part of worksheet

// These two restate each_line_shows_what_is_left, given the allowances before a year or a part.
spec fn parts_show_what_is_left(before: Allowances, parts: [Part]) -> Bool {
  every at, part in parts {
    every line, share in part.shares {
      if share.treatment is :allowance(key, _) {
        spent = before.spent_by(key).units
          + parts[..at].sum(other => other.charged_to(key))
          + part.shares[..line].sum(other => other.charged_to(key))
        draws_on(share, max(threshold_in(part.period) - spent, 0))
      }
    }
  }
}

spec fn shares_show_what_is_left(period: Period, before: Allowances, shares: [Share]) -> Bool {
  every line, share in shares {
    if share.treatment is :allowance(key, _) {
      spent = before.spent_by(key).units + shares[..line].sum(other => other.charged_to(key))
      draws_on(share, max(threshold_in(period) - spent, 0))
    }
  }
}

// This restates each_part_keeps_to_its_threshold, given the allowances before a year.
spec fn parts_keep_to_their_thresholds(before: Allowances, parts: [Part]) -> Bool {
  every at, part in parts {
    every key: Text {
      is_first_dollars(
        threshold_in(part.period),
        before.spent_by(key).units + parts[..at].sum(other => other.charged_to(key)),
        part.charged_to(key),
        part.eligible_of(key),
      )
    }
  }
}

// These two say that the allowances went from `before` to `after` by giving out first dollars.
spec fn parts_draw(before: Allowances, after: Allowances, parts: [Part]) -> Bool {
  parts_keep_to_their_thresholds(before, parts) and every key: Text {
    after.spent_by(key).units
      == before.spent_by(key).units + parts.sum(part => part.charged_to(key))
  }
}

spec fn shares_draw(
  period: Period,
  before: Allowances,
  after: Allowances,
  shares: [Share],
) -> Bool {
  every key: Text {
    spent = before.spent_by(key).units
    charged = shares.sum(share => share.charged_to(key))
    eligible = shares.sum(share => share.eligible_of(key))
    after.spent_by(key).units == spent + charged
      and is_first_dollars(threshold_in(period), spent, charged, eligible)
  }
}

// The rest of this file gets a subaward's totals from what it earns in each part.
spec fn years_keep_to_their_thresholds(sheets: [YearSheet]) -> Bool {
  every at, sheet in sheets { each_part_keeps_to_its_threshold(sheets[..at], sheet.parts) }
}

// For a year's opening parts, given all the years before it.
proof fn parts_earn_between(
  earlier: [YearSheet],
  parts: [Part],
  key: Text,
  low: Int,
  high: Int,
  count: Int,
) {
  require 0 <= count <= parts.size, 0 <= low <= high
  require each_part_keeps_to_its_threshold(earlier, parts), is_charged_under(parts, key, low, high)

  spec spent = earlier.sum(sheet => sheet.charged_to(key))
  spec charged = parts[..count].sum(part => part.charged_to(key))
  spec eligible = parts[..count].sum(part => part.eligible_of(key))
  claim min(spent + charged, low) - min(spent, low) <= eligible
  claim eligible <= min(spent + charged, high) - min(spent, high)

  if count > 0 {
    parts_earn_between(earlier, parts, key, low, high, count - 1)
  }
}

// For the grant's opening years.
proof fn years_earn_between(sheets: [YearSheet], key: Text, low: Int, high: Int, count: Int) {
  require 0 <= count <= sheets.size, 0 <= low <= high, years_keep_to_their_thresholds(sheets)
  require every sheet in sheets { is_charged_under(sheet.parts, key, low, high) }

  spec charged = sheets[..count].sum(sheet => sheet.charged_to(key))
  spec eligible = sheets[..count].sum(sheet => sheet.eligible_of(key))
  claim min(charged, low) <= eligible <= min(charged, high)

  if count > 0 {
    parts = sheets[count - 1].parts
    years_earn_between(sheets, key, low, high, count - 1)
    parts_earn_between(sheets[..count - 1], parts, key, low, high, parts.size)
  }
}

proof fn grant_earns_between(sheets: [YearSheet], key: Text) {
  require years_keep_to_their_thresholds(sheets)
  claim earns_between_its_thresholds(sheets, key)

  charged = sheets.sum(sheet => sheet.charged_to(key))
  eligible = sheets.sum(sheet => sheet.eligible_of(key))
  prove every low: Int {
    every high: Int {
      if 0 <= low <= high
          and every sheet in sheets { is_charged_under(sheet.parts, key, low, high) } {
        min(charged, low) <= eligible <= min(charged, high)
      }
    }
  } by {
    years_earn_between(sheets, key, low, high, sheets.size)
  }
}

spec fn has_threshold_throughout(policy: Policy, sheet: YearSheet) -> Bool {
  every part in sheet.parts { threshold_in(part.period) == threshold_of(policy) }
}

proof fn one_threshold_is_in_every_part(policy: Policy, year: Year, sheet: YearSheet) {
  require has_one_threshold(policy), is_right_year(policy, year, sheet)
  claim has_threshold_throughout(policy, sheet)

  prove every part in sheet.parts {
    policy.terms_on(part.period.dates.first) == part.period.terms
  }
}

// This is running_totals_count_first_dollars at the end of the grant's opening years.
spec fn year_end_counts_first_dollars(policy: Policy, sheets: [YearSheet]) -> Bool {
  every key: Text {
    is_first_dollars(
      threshold_of(policy),
      0,
      sheets.sum(sheet => sheet.charged_to(key)),
      sheets.sum(sheet => sheet.eligible_of(key)),
    )
  }
}

// With one threshold, the lowest and the highest are the same.
proof fn one_threshold_counts_first_dollars(policy: Policy, sheets: [YearSheet]) {
  require years_keep_to_their_thresholds(sheets)
  require every sheet in sheets { has_threshold_throughout(policy, sheet) }

  spec threshold = threshold_of(policy)
  claim every at, sheet in sheets {
    running_totals_count_first_dollars(policy, sheets[..at], sheet.parts)
  }

  claim every key: Text { sheets.sum(sheet => sheet.eligible_of(key)) <= threshold }

  prove every count in 0..=sheets.size {
    year_end_counts_first_dollars(policy, sheets[..count])
  } by {
    years_count_first_dollars(policy, sheets, count)
  }
}

proof fn years_count_first_dollars(policy: Policy, sheets: [YearSheet], count: Int) {
  require 0 <= count <= sheets.size, years_keep_to_their_thresholds(sheets)
  require every sheet in sheets { has_threshold_throughout(policy, sheet) }
  claim year_end_counts_first_dollars(policy, sheets[..count])

  threshold = threshold_of(policy)
  prove every key: Text {
    sheets[..count].sum(sheet => sheet.eligible_of(key))
      == min(sheets[..count].sum(sheet => sheet.charged_to(key)), threshold)
  } by {
    years_earn_between(sheets, key, threshold, threshold, count)
  }
}
