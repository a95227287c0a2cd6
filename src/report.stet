// Lays out the worksheet for a person to check.
import time
import unicode
import ./budget { Item, Year }
import ./days { Span }
import ./money { Usd, dollars, percent }
import ./policy { Period, Policy }
import ./worksheet { Part, Share, Totals, YearSheet }

type Row = List<Text>

const by_date = "by date, as shown for each part"

const rounding_note = """
  Costs are divided by calendar days. A part may be a cent away from its own
  arithmetic, so that the parts add back up to the cost.
  """

pub fn render(policy: Policy, years: [Year], sheets: [YearSheet]) -> Text {
  var sections: List<Text> = [terms(policy)]
  for index, year in years {
    sections.push(year_section(policy, index + 1, year, sheets[index]))
  }

  sections.push(summary(years, sheets))
  has_fringe = years.any(year => not year.groups().is_empty())
  if has_fringe { sections.push(salary_section(years, sheets)) }
  subawards = subaward_totals(years, sheets)
  if not subawards.is_empty() { sections.push(subaward_section(subawards)) }
  if sheets.any(sheet => sheet.over_cap() > 0) {
    sections.push(over_cap_section(sheets, has_fringe))
  }

  sections.push("{rounding_note}\n")
  sections.join("\n")
}

fn terms(policy: Policy) -> Text {
  start = policy.fiscal_start
  excluded: Text = if policy.excluded.is_empty() {
    "none"
  } else {
    policy.excluded.keys().join(", ")
  }

  rows: List<Row> = [
    ["  Fiscal year starts", "{time.month_names[start.month - 1]} {start.day}"],
    ["  Salary cap", cap_terms(policy)],
    ["  Subaward threshold", threshold_terms(policy)],
    ["  Excluded categories", excluded],
  ]
  "TERMS\n\n{unicode.format_table(rows, [])}"
}

fn cap_terms(policy: Policy) -> Text {
  if policy.caps.entries.is_empty() { "none" } else { by_date }
}

fn threshold_terms(policy: Policy) -> Text {
  match policy.subaward_threshold {
    :absent => "none"
    :fixed(amount) => dollars(amount)
    :dated(_) => by_date
  }
}

// The year is one table, so that the columns of its parts line up.
fn year_section(policy: Policy, number: Int, year: Year, sheet: YearSheet) -> Text {
  var rows = List<Row>()
  for part in sheet.parts {
    rows.append(part_rows(policy, year, part))
    rows.push([])
  }

  rows.append(year_total_rows(number, sheet))
  "YEAR {number}: {year.dates}\n\n{unicode.format_table(rows, [:left, :left, :right, :right])}"
}

fn part_rows(policy: Policy, year: Year, part: Part) -> List<Row> {
  period = part.period
  heading = "FY{period.terms.fiscal_year}: {period.dates}"
  var rows: List<Row> = [[heading, period_terms(policy, period), "Charged", "Eligible"]]
  for index, item in year.items {
    if item.dates.days_in(period.dates) > 0 {
      rows.append(share_rows(year, item, period, part.shares[index]))
    }
  }

  totals = part.totals
  rows.push(["  Direct costs", "", dollars(totals.direct), dollars(totals.eligible)])
  rows.push([
    "  Overhead",
    "{dollars(totals.eligible)} x {percent(period.terms.rate)}",
    dollars(totals.overhead),
  ])
  rows
}

fn period_terms(policy: Policy, period: Period) -> Text {
  var text = period.dates.days().with_noun("day", "days")
  if period.terms.cap is some(cap) { text.add(", salary cap {dollars(cap)}") }
  if policy.subaward_threshold is :dated(_) and period.terms.threshold is some(threshold) {
    text.add(", subaward threshold {dollars(threshold)}")
  }

  text
}

fn share_rows(year: Year, item: Item, period: Period, share: Share) -> List<Row> {
  day_count = item.dates.days_in(period.dates)
  spread = prorated(dollars(item.amount), day_count, item.dates.days())
  match item.kind {
    :cost(category) if share.treatment is :excluded => {
      [share_row(item, "{category}, excluded", spread, share)]
    }
    :cost(category) => [share_row(item, category, spread, share)]
    :salary(effort, group) => {
      rows = salary_rows(item, prorated(percent(effort), day_count, year.length()), share)
      if group is some(named) { rows + fringe_rows(item, named, share) } else { rows }
    }
    :subaward(_) => subaward_rows(item, spread, share)
  }
}

fn share_row(item: Item, label: Str, arithmetic: Str, share: Share) -> Row {
  ["  {item.name} ({label})", arithmetic, dollars(share.charged), dollars(share.eligible)]
}

fn salary_rows(item: Item, worked: Str, share: Share) -> List<Row> {
  pay = "{dollars(item.amount)} x {worked}"
  :capped(cap, excess) = share.treatment else return [share_row(item, "salary", pay, share)]
  paid = dollars(share.charged + excess)
  [
    share_row(item, "salary, capped", "{dollars(cap)} x {worked}", share),
    ["    before the cap", "{pay} = {paid}"],
    ["    excess, not charged", "{paid} - {dollars(share.charged)} = {dollars(excess)}"],
  ]
}

fn fringe_rows(item: Item, group: Str, share: Share) -> List<Row> {
  fringe = share.fringe else panic("a salary that names a group has fringe wherever it's paid")
  label: Text = if fringe.is_excluded { "{group}, excluded" } else { group }
  rate = percent(fringe.rate)
  row: Row = [
    "  {item.name} (fringe, {label})",
    "{dollars(share.charged)} x {rate}",
    dollars(fringe.charged),
    dollars(fringe.eligible()),
  ]
  :capped(_, excess) = share.treatment else return [row]
  [
    row,
    ["    on the excess, not charged", "{dollars(excess)} x {rate} = {dollars(fringe.on_excess)}"],
  ]
}

fn subaward_rows(item: Item, spread: Str, share: Share) -> List<Row> {
  :allowance(_, left) = share.treatment else panic("a subaward's share draws on its allowance")
  balance: Text = if left == 0 {
    "already used up"
  } else {
    "{dollars(left)} - {dollars(share.eligible)} = {dollars(left - share.eligible)} left"
  }

  [share_row(item, "subaward", spread, share), ["    allowance", balance]]
}

fn prorated(amount: Str, day_count: Int, out_of: Int) -> Text {
  if day_count == out_of { amount } else { "{amount} x {day_count}/{out_of}" }
}

fn year_total_rows(number: Int, sheet: YearSheet) -> List<Row> {
  totals = sheet.totals()
  parts = sheet.parts.map(part => part.totals)
  [
    ["Year {number} in all"],
    ["  Direct costs", addition(parts.map(part => part.direct)), dollars(totals.direct)],
    ["  Eligible", addition(parts.map(part => part.eligible)), "", dollars(totals.eligible)],
    ["  Overhead", addition(parts.map(part => part.overhead)), dollars(totals.overhead)],
    ["  Total", addition([totals.direct, totals.overhead]), dollars(totals.cost())],
  ]
}

// A single amount has no arithmetic to show.
fn addition(amounts: [Usd]) -> Text {
  if amounts.size < 2 { "" } else { amounts.map(dollars).join(" + ") }
}

fn summary(years: [Year], sheets: [YearSheet]) -> Text {
  var rows: List<Row> = [["Year", "Dates", "Direct", "Eligible", "Overhead", "Total"]]
  for index, year in years {
    rows.push(summary_row("{index + 1}", year.dates, sheets[index].totals()))
  }

  if years.first() is some(opening) and years.last() is some(closing) {
    dates = Span { first: opening.dates.first, last: closing.dates.last }
    rows.push(summary_row("All", dates, worksheet.add_up(sheets.map(sheet => sheet.totals()))))
  }

  "SUMMARY\n\n{unicode.format_table(rows, [:left, :left, :right, :right, :right, :right])}"
}

fn summary_row(label: Str, dates: Span, totals: Totals) -> Row {
  [
    label,
    "{dates}",
    dollars(totals.direct),
    dollars(totals.eligible),
    dollars(totals.overhead),
    dollars(totals.cost()),
  ]
}

fn salary_section(years: [Year], sheets: [YearSheet]) -> Text {
  var rows: List<Row> = [["Year", "Person", "Salary", "Fringe", "Total"]]
  var all_salary: Usd = 0, all_fringe: Usd = 0
  for year_index, year in years {
    for index, item in year.items {
      if item.kind is not :salary(_, _) { continue }
      (salary, fringe) = sheets[year_index].line_totals(index)
      rows.push(person_row("{year_index + 1}", item.name, salary, fringe))
      all_salary += salary
      all_fringe += fringe
    }
  }

  rows.push(person_row("All", "", all_salary, all_fringe))
  laid_out = unicode.format_table(rows, [:left, :left, :right, :right, :right])
  "SALARY AND FRINGE, charged to the grant\n\n{laid_out}"
}

fn person_row(label: Str, name: Str, salary: Usd, fringe: Usd) -> Row {
  [label, name, dollars(salary), dollars(fringe), dollars(salary + fringe)]
}

data SubawardTotal { name: Text, charged: Usd = 0, eligible: Usd = 0 }

// Each subaward goes by its first spelling.
fn subaward_totals(years: [Year], sheets: [YearSheet]) -> List<SubawardTotal> {
  var totals = Map<Text, SubawardTotal>()
  for year_index, year in years {
    for index, item in year.items {
      :subaward(key) = item.kind else continue
      edit total = totals.get_or_insert(key, SubawardTotal { name: item.name })
      for part in sheets[year_index].parts {
        total.charged += part.shares[index].charged
        total.eligible += part.shares[index].eligible
      }
    }
  }

  totals.values()
}

fn subaward_section(totals: [SubawardTotal]) -> Text {
  var rows: List<Row> = [["Subaward", "Charged", "Eligible"]]
  for total in totals {
    rows.push([total.name, dollars(total.charged), dollars(total.eligible)])
  }

  "SUBAWARDS, over the whole grant\n\n{unicode.format_table(rows, [:left, :right, :right])}"
}

fn over_cap_section(sheets: [YearSheet], has_fringe: Bool) -> Text {
  var rows: List<Row> = [["Year", "Excess", "Fringe", "Total"]]
  for index in 0..sheets.size {
    rows.push(over_cap_row("{index + 1}", sheets[index..=index]))
  }

  rows.push(over_cap_row("All", sheets))
  if not has_fringe {
    for edit row in rows { row.truncate(2) }
  }

  laid_out = unicode.format_table(rows, [:left, :right, :right, :right])
  "SALARY ABOVE THE CAP, not charged to the grant\n\n{laid_out}"
}

fn over_cap_row(label: Str, sheets: [YearSheet]) -> Row {
  excess = sheets.sum(sheet => sheet.over_cap())
  fringe = sheets.sum(sheet => sheet.fringe_over_cap())
  [label, dollars(excess), dollars(fringe), dollars(excess + fringe)]
}
