// Lays out the worksheet for a person to check.
import time
import unicode
import ./budget { Item, Year }
import ./days { Span }
import ./money { Usd, dollars, percent }
import ./policy { Period, Policy }
import ./worksheet { Part, Share, Totals, YearSheet }

type Row = List<Text>

const rounding_note = """
  Costs are divided by calendar days. A part may be a cent away from its own
  arithmetic, so that the parts add back up to the cost.
  """

pub fn render(policy: Policy, years: [Year], sheets: [YearSheet]) -> Text {
  var sections: List<Text> = [terms(policy)]
  for index, year in years { sections.push(year_section(index + 1, year, sheets[index])) }
  sections.push(summary(years, sheets))
  sections.push("{rounding_note}\n")
  sections.join("\n")
}

fn terms(policy: Policy) -> Text {
  start = policy.fiscal_start
  excluded: Text = if policy.excluded.is_empty() {
    "none"
  } else {
    policy.excluded.keys().join(", ")
  }

  rows: List<Row> = [
    ["  Fiscal year starts", "{time.month_names[start.month - 1]} {start.day}"],
    ["  Excluded categories", excluded],
  ]
  "TERMS\n\n{unicode.format_table(rows, [])}"
}

// The year is one table, so that the columns of its parts line up.
fn year_section(number: Int, year: Year, sheet: YearSheet) -> Text {
  var rows = List<Row>()
  for part in sheet.parts {
    rows.append(part_rows(year, part))
    rows.push([])
  }

  rows.append(year_total_rows(number, sheet))
  "YEAR {number}: {year.dates}\n\n{unicode.format_table(rows, [:left, :left, :right, :right])}"
}

fn part_rows(year: Year, part: Part) -> List<Row> {
  period = part.period
  heading = "FY{period.terms.fiscal_year}: {period.dates}"
  var rows: List<Row> = [
    [heading, period.dates.days().with_noun("day", "days"), "Charged", "Eligible"],
  ]
  for index, item in year.items {
    if item.dates.days_in(period.dates) > 0 {
      rows.append(share_rows(item, period, part.shares[index]))
    }
  }

  totals = part.totals
  rows.push(["  Direct costs", "", dollars(totals.direct), dollars(totals.eligible)])
  rows.push([
    "  Overhead",
    "{dollars(totals.eligible)} x {percent(period.terms.rate)}",
    dollars(totals.overhead),
  ])
  rows
}

fn share_rows(item: Item, period: Period, share: Share) -> List<Row> {
  label = match item.kind {
    :cost(category) if share.treatment is :excluded => "{category}, excluded"
    :cost(category) => "{category}"
  }

  arithmetic = prorated(dollars(item.amount), item.dates.days_in(period.dates), item.dates.days())
  [["  {item.name} ({label})", arithmetic, dollars(share.charged), dollars(share.eligible)]]
}

fn prorated(amount: Str, day_count: Int, out_of: Int) -> Text {
  if day_count == out_of { amount } else { "{amount} x {day_count}/{out_of}" }
}

fn year_total_rows(number: Int, sheet: YearSheet) -> List<Row> {
  totals = sheet.totals()
  parts = sheet.parts.map(part => part.totals)
  [
    ["Year {number} in all"],
    ["  Direct costs", addition(parts.map(part => part.direct)), dollars(totals.direct)],
    ["  Eligible", addition(parts.map(part => part.eligible)), "", dollars(totals.eligible)],
    ["  Overhead", addition(parts.map(part => part.overhead)), dollars(totals.overhead)],
    ["  Total", addition([totals.direct, totals.overhead]), dollars(totals.cost())],
  ]
}

// A single amount has no arithmetic to show.
fn addition(amounts: [Usd]) -> Text {
  if amounts.size < 2 { "" } else { amounts.map(dollars).join(" + ") }
}

fn summary(years: [Year], sheets: [YearSheet]) -> Text {
  var rows: List<Row> = [["Year", "Dates", "Direct", "Eligible", "Overhead", "Total"]]
  for index, year in years {
    rows.push(summary_row("{index + 1}", year.dates, sheets[index].totals()))
  }

  if years.first() is some(opening) and years.last() is some(closing) {
    dates = Span { first: opening.dates.first, last: closing.dates.last }
    rows.push(summary_row("All", dates, worksheet.add_up(sheets.map(sheet => sheet.totals()))))
  }

  "SUMMARY\n\n{unicode.format_table(rows, [:left, :left, :right, :right, :right, :right])}"
}

fn summary_row(label: Str, dates: Span, totals: Totals) -> Row {
  [
    label,
    "{dates}",
    dollars(totals.direct),
    dollars(totals.eligible),
    dollars(totals.overhead),
    dollars(totals.cost()),
  ]
}
