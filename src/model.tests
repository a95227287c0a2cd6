// Compares the whole report with a slow model, on generated proposals. The model walks through
// the grant a day at a time, in plain cents, and calls none of the program's code.
import time
import ./reader { Reader }
import ./report
import ./worksheet

type Cents = Int where 0 <= it <= 50_000_000
type Offset = Int where 0 <= it <= 365
type Month = Int where 1 <= it <= 12
type WholePercent = Int where 0 <= it <= 100

type What = supplies | tuition | salary(WholePercent) | subaward(is_lake: Bool)

const partners: [Str; 2] = ["Hill", "Lake"]

// A line runs between two days of its year, or else for the whole year.
data Line { what: What, cents: Cents, between: (Offset, Offset)? }

// The grant has three years, and the last may be short. The rate changes twice, and the cap once.
data Grant {
  start: Offset,
  last_year_days: Offset,
  lines: [List<Line>; 3],
  fiscal_month: Month,
  rates: [WholePercent; 3],
  rate_changes: [Offset; 2],
  caps: [Cents; 2],
  cap_change: Offset,
  threshold: Cents,
}

// Days are counted from January 1, 2027.
fn date(day: Int) -> time.Date {
  time.Date { year: 2027, month: 1, day: 1 }.plus_days(day) else panic("it's within a few years")
}

// The grant starts by January 1, 2028, so February 29, 2028 (day 424) is its only leap day.
fn twelve_months(first: Int) -> Int {
  if first <= 424 < first + 366 { 366 } else { 365 }
}

fn Grant.year(self, index: Int) -> (Int, Int) {
  var first = Int(@start)
  for _ in 0..index { first += twelve_months(first) }
  length = if index == 2 { min(@last_year_days + 1, 365) } else { twelve_months(first) }
  (first, first + length - 1)
}

fn Line.days(self, year: (Int, Int)) -> (Int, Int) {
  (a, b) = @between else return year
  length = year.1 - year.0 + 1
  (year.0 + min(a % length, b % length), year.0 + max(a % length, b % length))
}

fn Grant.rate_starts(self) -> [Int; 3] { [0, 100 + @rate_changes[0], 466 + @rate_changes[1]] }

fn Grant.rate(self, day: Int) -> Int { @rates[@rate_starts().count(start => start <= day) - 1] }

fn Grant.cap(self, day: Int) -> Int {
  if day < 300 + @cap_change { @caps[0] } else { @caps[1] }
}

fn written(cents: Int) -> Text { "{(cents / 100).with_commas()}.{(cents % 100).zero_pad(2)}" }

fn Grant.file(self) -> Text {
  var text = "fiscal-year-starts {@fiscal_month.zero_pad(2)}-01\nexclude tuition\n"
  for index, start in @rate_starts() { text.add("rate {@rates[index]}% from {date(start)}\n") }
  text.add("salary-cap {written(@caps[1])} from {date(300 + @cap_change)}\n")
  text.add("salary-cap {written(@caps[0])} from {date(0)}\n")
  text.add("subaward-threshold {written(@threshold)}\n")
  for index, lines in @lines {
    year = @year(index)
    text.add("year from {date(year.0)} to {date(year.1)}\n")
    for line in lines {
      amount = written(line.cents)
      text.add(match line.what {
        :supplies => "cost supplies Kits {amount}"
        :tuition => "cost tuition Bo {amount}"
        :salary(effort) => "salary Ada {amount} {effort}%"
        :subaward(is_lake) => "subaward {partners[Int(is_lake)]} {amount}"
      })

      (first, last) = line.days(year)
      if line.between is not none { text.add(" from {date(first)} to {date(last)}") }
      text.add("\n")
    }
  }

  text
}

fn nearest(numerator: Int, denominator: Int) -> Int {
  (2 * numerator + denominator) / (2 * denominator)
}

// How far a line's rounded running total moves on its `nth` day.
fn daily(numerator: Int, denominator: Int, nth: Int) -> Int {
  nearest(numerator * nth, denominator) - nearest(numerator * (nth - 1), denominator)
}

fn Grant.starts_fiscal_year(self, day: Int) -> Bool {
  date(day).month == @fiscal_month and date(day).day == 1
}

fn Grant.ends_a_part(self, day: Int) -> Bool {
  next = day + 1
  @starts_fiscal_year(next) or @rate(next) != @rate(day) or @cap(next) != @cap(day)
}

// What a line has come to in the current part.
data Tally { days: Int = 0, paid: Int = 0, capped: Int = 0 }

data Figures { direct: Int = 0, eligible: Int = 0, overhead: Int = 0 }

// The report so far, with single spaces and no blank lines, and what's needed for its last tables.
data Model {
  printed: List<Text> = [],
  spent: Map<Text, Int> = Map(),  // for each subaward, in the order that they're first listed
  years: List<Figures> = [],
  over_cap: List<Int> = [],
}

fn squeezed(line: Str) -> Text { line.words().list().join(" ") }

fn Model.print(edit self, line: Str) { @printed.push(squeezed(line)) }

fn fraction(day_count: Int, out_of: Int) -> Text {
  if day_count == out_of { "" } else { " x {day_count}/{out_of}" }
}

fn dates(range: (Int, Int)) -> Text { "{date(range.0)} to {date(range.1)}" }

// Each of these three returns what's charged, and what's eligible.
fn Model.salary(edit self, annual: Int, cap: Int, worked: Str, tally: Tally) -> (Int, Int) {
  pay = "{written(annual)} x {worked}"
  paid = written(tally.paid)
  if annual <= cap {
    @print("Ada (salary) {pay} {paid} {paid}")
    return (tally.paid, tally.paid)
  }

  cents = min(tally.paid, tally.capped)
  charged = written(cents)
  @print("Ada (salary, capped) {written(cap)} x {worked} {charged} {charged}")
  @print("before the cap {pay} = {paid}")
  @print("excess, not charged {paid} - {charged} = {written(tally.paid - cents)}")
  @over_cap[@years.size] += tally.paid - cents
  (cents, cents)
}

fn Model.cost(edit self, label: Str, charged: Int, eligible: Int) -> (Int, Int) {
  @print("{label} {written(charged)} {written(eligible)}")
  (charged, eligible)
}

fn Model.subaward(edit self, name: Str, spread: Str, charged: Int, threshold: Int) -> (Int, Int) {
  left_before = max(threshold - @spent[name], 0)
  @spent[name] += charged
  left = max(threshold - @spent[name], 0)
  eligible = left_before - left
  @print("{name} (subaward) {spread} {written(charged)} {written(eligible)}")
  @print(
    if left_before == 0 {
      "allowance already used up"
    } else {
      "allowance {written(left_before)} - {written(eligible)} = {written(left)} left"
    }
  )

  (charged, eligible)
}

// It's the calendar year of the last day before the fiscal year next starts.
fn Grant.fiscal_year(self, day: Int) -> Int {
  var last = day
  while not @starts_fiscal_year(last + 1) { last += 1 }
  date(last).year
}

fn Model.part(edit self, grant: Grant, index: Int, part: (Int, Int), tallies: [Tally]) -> Figures {
  year = grant.year(index)
  cap = grant.cap(part.0)
  length = (part.1 - part.0 + 1).with_noun("day", "days")
  heading = "FY{grant.fiscal_year(part.0)}: {dates(part)}"
  @print("{heading} {length}, salary cap {written(cap)} Charged Eligible")

  var figures = Figures {}
  for at, line in grant.lines[index] {
    tally = tallies[at]
    if tally.days == 0 { continue }
    (first, last) = line.days(year)
    spread = written(line.cents) + fraction(tally.days, last - first + 1)
    (charged, eligible) = match line.what {
      :supplies => @cost("Kits (supplies) {spread}", tally.paid, tally.paid)
      :tuition => @cost("Bo (tuition, excluded) {spread}", tally.paid, 0)
      :salary(effort) => {
        @salary(line.cents, cap, "{effort}%{fraction(tally.days, twelve_months(year.0))}", tally)
      }
      :subaward(is_lake) => @subaward(partners[Int(is_lake)], spread, tally.paid, grant.threshold)
    }

    figures.direct += charged
    figures.eligible += eligible
  }

  rate = grant.rate(part.0)
  figures.overhead = nearest(figures.eligible * rate, 100)
  @print("Direct costs {written(figures.direct)} {written(figures.eligible)}")
  @print("Overhead {written(figures.eligible)} x {rate}% {written(figures.overhead)}")
  figures
}

fn Model.addition(edit self, label: Str, amounts: [Int]) -> Int {
  arithmetic: Text = if amounts.size == 1 { "" } else { amounts.map(written).join(" + ") }
  @print("{label} {arithmetic} {written(amounts.sum())}")
  amounts.sum()
}

fn Model.year(edit self, grant: Grant, index: Int) {
  year = grant.year(index)
  lines = grant.lines[index]
  @print("YEAR {index + 1}: {dates(year)}")
  @over_cap.push(0)
  for line in lines {
    if line.what is :subaward(is_lake) { _ = @spent.get_or_insert(partners[Int(is_lake)], 0) }
  }

  var parts = List<Figures>(), part_start = year.0, tallies = List.filled(lines.size, Tally {})
  for day in year.0..=year.1 {
    for at, line in lines {
      (first, last) = line.days(year)
      if not (first <= day <= last) { continue }
      nth = day - first + 1
      edit tally = tallies[at]
      tally.days += 1
      if line.what is :salary(effort) {
        out_of = 100 * twelve_months(year.0)
        tally.paid += daily(line.cents * effort, out_of, nth)
        tally.capped += daily(grant.cap(day) * effort, out_of, nth)
      } else {
        tally.paid += daily(line.cents, last - first + 1, nth)
      }
    }

    if day == year.1 or grant.ends_a_part(day) {
      parts.push(@part(grant, index, (part_start, day), tallies))
      part_start = day + 1
      tallies = List.filled(lines.size, Tally {})
    }
  }

  @print("Year {index + 1} in all")
  direct = @addition("Direct costs", parts.map(part => part.direct))
  eligible = @addition("Eligible", parts.map(part => part.eligible))
  overhead = @addition("Overhead", parts.map(part => part.overhead))
  _ = @addition("Total", [direct, overhead])
  @years.push(Figures { direct, eligible, overhead })
}

fn summary_amounts(years: [Figures]) -> Text {
  direct = years.sum(year => year.direct)
  overhead = years.sum(year => year.overhead)
  [direct, years.sum(year => year.eligible), overhead, direct + overhead].map(written).join(" ")
}

fn Model.last_tables(edit self, grant: Grant) {
  @print("SUMMARY")
  @print("Year Dates Direct Eligible Overhead Total")
  for index in 0..@years.size {
    @print("{index + 1} {dates(grant.year(index))} {summary_amounts([@years[index]])}")
  }

  @print("All {dates((grant.year(0).0, grant.year(@years.size - 1).1))} {summary_amounts(@years)}")

  if not @spent.is_empty() {
    @print("SUBAWARDS, over the whole grant")
    @print("Subaward Charged Eligible")
    for name, cents in copy @spent {
      @print("{name} {written(cents)} {written(min(cents, grant.threshold))}")
    }
  }

  if @over_cap.sum() > 0 {
    @print("SALARY ABOVE THE CAP, not charged to the grant")
    @print("Year Excess")
    for index, cents in copy @over_cap { @print("{index + 1} {written(cents)}") }
    @print("All {written(@over_cap.sum())}")
  }
}

fn Grant.report(self) -> List<Text> {
  var model = Model {}
  model.print("TERMS")
  model.print("Fiscal year starts {time.month_names[@fiscal_month - 1]} 1")
  model.print("Salary cap by date, as shown for each part")
  model.print("Subaward threshold {written(@threshold)}")
  model.print("Excluded categories tuition")
  for index in 0..3 { model.year(self, index) }
  model.last_tables(self)
  model.print("Costs are divided by calendar days. A part may be a cent away from its own")
  model.print("arithmetic, so that the parts add back up to the cost.")
  model.printed
}

fn printed_report(file: Str) -> List<Text> {
  var input = Reader()
  input.read(file)
  proposal = input.finish()
  sheets = worksheet.calculate(proposal.policy, proposal.years)
  output = report.render(proposal.policy, proposal.years, sheets)
  output.lines().map(squeezed).filter(line => not line.is_empty())
}

test "every line of the report matches a day-by-day model" (grant: Grant) {
  expect printed_report(grant.file()) == grant.report()
}

const example: Str = embed "../examples/terms.txt"
const example_budget: Str = embed "../examples/budget.txt"

test "damaged input is refused or reported, and never panics" (position: u16, new_byte: u8?) {
  var input = concat([example, example_budget])
  index = Int(position) % input.size
  if new_byte is some(byte) { input[index] = byte } else { input.truncate(index) }
  var reader = Reader()
  reader.read(input.utf8_lossy()) catch _ { return }
  proposal = reader.finish() catch _ { return }
  sheets = worksheet.calculate(proposal.policy, proposal.years) catch _ { return }
  expect report.render(proposal.policy, proposal.years, sheets).contains("SUMMARY")
}
