// How a subaward's totals follow from what it earns in each part. None of this runs.
part of worksheet

spec fn keep_to_their_thresholds(sheets: [YearSheet]) -> Bool {
  every at, sheet in sheets { each_part_keeps_to_its_threshold(sheets[..at], sheet.parts) }
}

// For a year's opening parts, given all the years before it.
proof fn parts_earn_between(
  earlier: [YearSheet],
  parts: [Part],
  key: Text,
  low: Int,
  high: Int,
  count: Int,
) {
  require 0 <= count <= parts.size, 0 <= low <= high
  require each_part_keeps_to_its_threshold(earlier, parts), is_charged_under(parts, key, low, high)

  spec spent = earlier.sum(sheet => sheet.charged_to(key))
  spec charged = parts[..count].sum(part => part.charged_to(key))
  spec eligible = parts[..count].sum(part => part.eligible_of(key))
  claim min(spent + charged, low) - min(spent, low) <= eligible
  claim eligible <= min(spent + charged, high) - min(spent, high)

  if count > 0 {
    parts_earn_between(earlier, parts, key, low, high, count - 1)
  }
}

// For the grant's opening years.
proof fn years_earn_between(sheets: [YearSheet], key: Text, low: Int, high: Int, count: Int) {
  require 0 <= count <= sheets.size, 0 <= low <= high, keep_to_their_thresholds(sheets)
  require every sheet in sheets { is_charged_under(sheet.parts, key, low, high) }

  spec charged = sheets[..count].sum(sheet => sheet.charged_to(key))
  spec eligible = sheets[..count].sum(sheet => sheet.eligible_of(key))
  claim min(charged, low) <= eligible <= min(charged, high)

  if count > 0 {
    parts = sheets[count - 1].parts
    years_earn_between(sheets, key, low, high, count - 1)
    parts_earn_between(sheets[..count - 1], parts, key, low, high, parts.size)
  }
}

proof fn grant_earns_between(sheets: [YearSheet], key: Text) {
  require keep_to_their_thresholds(sheets)
  claim earns_between_its_thresholds(sheets, key)

  charged = sheets.sum(sheet => sheet.charged_to(key))
  eligible = sheets.sum(sheet => sheet.eligible_of(key))
  prove every low: Int {
    every high: Int {
      if 0 <= low <= high
          and every sheet in sheets { is_charged_under(sheet.parts, key, low, high) } {
        min(charged, low) <= eligible <= min(charged, high)
      }
    }
  } by {
    years_earn_between(sheets, key, low, high, sheets.size)
  }
}

spec fn has_threshold_throughout(policy: Policy, sheet: YearSheet) -> Bool {
  every part in sheet.parts { threshold_in(part.period) == threshold_of(policy) }
}

proof fn one_threshold_is_in_every_part(policy: Policy, year: Year, sheet: YearSheet) {
  require has_one_threshold(policy), is_right_year(policy, year, sheet)
  claim has_threshold_throughout(policy, sheet)

  prove every part in sheet.parts {
    policy.terms_on(part.period.dates.first) == part.period.terms
  }
}

// With one threshold, the lowest and the highest are the same.
proof fn one_threshold_counts_first_dollars(policy: Policy, sheets: [YearSheet]) {
  require keep_to_their_thresholds(sheets)
  require every sheet in sheets { has_threshold_throughout(policy, sheet) }

  spec threshold = threshold_of(policy)
  claim every count in 0..=sheets.size { counts_first_dollars(policy, sheets[..count]) }
  claim every at, sheet in sheets {
    each_part_counts_first_dollars(policy, sheets[..at], sheet.parts)
  }

  claim every key: Text { sheets.sum(sheet => sheet.eligible_of(key)) <= threshold }

  prove every count in 0..=sheets.size { counts_first_dollars(policy, sheets[..count]) } by {
    years_count_first_dollars(policy, sheets, count)
  }
}

proof fn years_count_first_dollars(policy: Policy, sheets: [YearSheet], count: Int) {
  require 0 <= count <= sheets.size, keep_to_their_thresholds(sheets)
  require every sheet in sheets { has_threshold_throughout(policy, sheet) }
  claim counts_first_dollars(policy, sheets[..count])

  threshold = threshold_of(policy)
  prove every key: Text {
    sheets[..count].sum(sheet => sheet.eligible_of(key))
      == min(sheets[..count].sum(sheet => sheet.charged_to(key)), threshold)
  } by {
    years_earn_between(sheets, key, threshold, threshold, count)
  }
}
