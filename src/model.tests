// Compares the report's summary with a slow model, on generated proposals. The model walks through
// the grant a day at a time, in plain cents, and calls none of the program's code.
import time
import ./reader { Reader }
import ./report
import ./worksheet

type Cents = Int where 0 <= it <= 50_000_000
type Offset = Int where 0 <= it <= 365
type Month = Int where 1 <= it <= 12
type WholePercent = Int where 0 <= it <= 100

type What = supplies | tuition | salary(WholePercent) | subaward(is_lake: Bool)

// A line runs between two days of its year, or else for the whole year.
data Line { what: What, cents: Cents, between: (Offset, Offset)? }

// The grant has three years, and the last may be short. The rate changes twice, and the cap once.
data Grant {
  start: Offset,
  last_year_days: Offset,
  lines: [List<Line>; 3],
  fiscal_month: Month,
  rates: [WholePercent; 3],
  rate_changes: [Offset; 2],
  caps: [Cents; 2],
  cap_change: Offset,
  threshold: Cents,
}

// Days are counted from January 1, 2027.
fn date(day: Int) -> time.Date {
  time.Date { year: 2027, month: 1, day: 1 }.plus_days(day) else panic("it's within a few years")
}

// The grant starts by January 1, 2028, so February 29, 2028 (day 424) is its only leap day.
fn twelve_months(first: Int) -> Int {
  if first <= 424 < first + 366 { 366 } else { 365 }
}

fn Grant.year(self, index: Int) -> (Int, Int) {
  var first = Int(@start)
  for _ in 0..index { first += twelve_months(first) }
  length = if index == 2 { min(@last_year_days + 1, 365) } else { twelve_months(first) }
  (first, first + length - 1)
}

fn Line.days(self, year: (Int, Int)) -> (Int, Int) {
  (a, b) = @between else return year
  length = year.1 - year.0 + 1
  (year.0 + min(a % length, b % length), year.0 + max(a % length, b % length))
}

fn Grant.rate_starts(self) -> [Int; 3] { [0, 100 + @rate_changes[0], 466 + @rate_changes[1]] }

fn Grant.rate(self, day: Int) -> Int { @rates[@rate_starts().count(start => start <= day) - 1] }

fn Grant.cap(self, day: Int) -> Int {
  if day < 300 + @cap_change { @caps[0] } else { @caps[1] }
}

fn written(cents: Int) -> Text { "{(cents / 100).with_commas()}.{(cents % 100).zero_pad(2)}" }

fn Grant.file(self) -> Text {
  var text = "fiscal-year-starts {@fiscal_month.zero_pad(2)}-01\nexclude tuition\n"
  for index, start in @rate_starts() { text.add("rate {@rates[index]}% from {date(start)}\n") }
  text.add("salary-cap {written(@caps[1])} from {date(300 + @cap_change)}\n")
  text.add("salary-cap {written(@caps[0])} from {date(0)}\n")
  text.add("subaward-threshold {written(@threshold)}\n")
  for index, lines in @lines {
    year = @year(index)
    text.add("year from {date(year.0)} to {date(year.1)}\n")
    for line in lines {
      amount = written(line.cents)
      text.add(match line.what {
        :supplies => "cost supplies Kits {amount}"
        :tuition => "cost tuition Bo {amount}"
        :salary(effort) => "salary Ada {amount} {effort}%"
        :subaward(is_lake) => "subaward {is_lake} {amount}"
      })

      (first, last) = line.days(year)
      if line.between is not none { text.add(" from {date(first)} to {date(last)}") }
      text.add("\n")
    }
  }

  text
}

fn nearest(numerator: Int, denominator: Int) -> Int {
  (2 * numerator + denominator) / (2 * denominator)
}

// How far a line's rounded running total moves on its `nth` day.
fn daily(numerator: Int, denominator: Int, nth: Int) -> Int {
  nearest(numerator * nth, denominator) - nearest(numerator * (nth - 1), denominator)
}

fn Grant.ends_a_part(self, day: Int) -> Bool {
  next = day + 1
  is_new_fiscal_year = date(next).month == @fiscal_month and date(next).day == 1
  is_new_fiscal_year or @rate(next) != @rate(day) or @cap(next) != @cap(day)
}

// Returns the direct costs, eligible spending, overhead and total of a year. `spent` is all that
// the two subawards have been paid so far.
fn Grant.figures(self, index: Int, edit spent: [Int; 2]) -> List<Int> {
  year = @year(index)
  lines = @lines[index]
  var direct = 0, eligible = 0, overhead = 0, base = 0
  var paid = List.filled(lines.size, 0), capped = List.filled(lines.size, 0)
  for day in year.0..=year.1 {
    for at, line in lines {
      (first, last) = line.days(year)
      if not (first <= day <= last) { continue }
      nth = day - first + 1
      cents = daily(line.cents, last - first + 1, nth)
      match line.what {
        :supplies => {
          direct += cents
          base += cents
        }
        :tuition => direct += cents
        :salary(effort) => {
          out_of = 100 * twelve_months(year.0)
          paid[at] += daily(line.cents * effort, out_of, nth)
          capped[at] += daily(min(line.cents, @cap(day)) * effort, out_of, nth)
        }
        :subaward(is_lake) => {
          edit so_far = spent[Int(is_lake)]
          base += min(so_far + cents, @threshold) - min(so_far, @threshold)
          so_far += cents
          direct += cents
        }
      }
    }

    if day == year.1 or @ends_a_part(day) {
      for at in 0..lines.size {
        salary = min(replace(edit paid[at], 0), replace(edit capped[at], 0))
        direct += salary
        base += salary
      }

      eligible += base
      overhead += nearest(base * @rate(day), 100)
      base = 0
    }
  }

  [direct, eligible, overhead, direct + overhead]
}

// Returns the amounts in each row of the summary.
fn printed_summary(file: Str) -> List<Text> {
  var input = Reader()
  input.read(file)
  proposal = input.finish()
  sheets = worksheet.calculate(proposal.policy, proposal.years)
  (_, some(summary)) = report.render(proposal.policy, proposal.years, sheets).cut_text("SUMMARY")
    else panic("every report has a summary")
  summary.lines()[3..7].map(row => row.words().list()[4..].join(" "))
}

test "the summary matches a day-by-day model" (grant: Grant) {
  var spent = [0, 0], rows = List<List<Int>>()
  for index in 0..3 { rows.push(grant.figures(index, edit spent)) }
  rows.push(List.filled_by(4, column => rows.sum(row => row[column])))
  expect printed_summary(grant.file()) == rows.map(row => row.map(written).join(" "))
}

const example: Str = embed "../examples/terms.txt"
const example_budget: Str = embed "../examples/budget.txt"

test "damaged input is refused or reported, and never panics" (position: u16, new_byte: u8?) {
  var input = concat([example, example_budget])
  index = Int(position) % input.size
  if new_byte is some(byte) { input[index] = byte } else { input.truncate(index) }
  var reader = Reader()
  reader.read(input.utf8_lossy()) catch _ { return }
  proposal = reader.finish() catch _ { return }
  sheets = worksheet.calculate(proposal.policy, proposal.years) catch _ { return }
  expect report.render(proposal.policy, proposal.years, sheets).contains("SUMMARY")
}
