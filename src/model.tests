// Compares the whole report with a slow model, on generated proposals. The model walks through
// the grant a day at a time, in plain cents, and calls none of the program's code.
import time
import ./helpers { example_budget, example_terms, proposal_of }
import ./policy { Gap }
import ./reader
import ./report
import ./worksheet { YearSheet }

type Cents = Int where 0 <= it <= 50_000_000
type Offset = Int where 0 <= it <= 365
type DayOfYear = Int where 0 <= it <= 364
type Nudge = Int where -3 <= it <= 3

// Percentages are counted in millionths, since they may have four decimal places.
type Effort = Int where 0 <= it <= 1_000_000
type Rate = Int where 0 <= it <= 10_000_000
type FringeRate = Int where 0 <= it <= 1_000_000

type Group = faculty | staff

// Rounding matters most to a salary that's within a few cents of a cap.
type What = supplies | tuition | salary(Effort, near_cap: Nudge?, Group?) | subaward(is_lake: Bool)

const partners: [Str; 2] = ["Hill", "Lake"]

// A line runs between two days of its year, or else for the whole year.
data Line { what: What, cents: Cents, between: (Offset, Offset)? }

// A budget year may come after a gap, and may be cut short.
data Plan { gap: Offset?, cut_to: DayOfYear?, lines: List<Line> }
type Plans = List<Plan> where 1 <= it.size <= 4

// A rate, a cap or a threshold, which starts on the day after the one before it. With no value, it
// repeats that one's. The last one runs on past the end of the grant.
data Step<T> { extra_days: Offset, value: T?, has_end: Bool }

data Steps<T> { opening: T, steps: List<Step<T>>, is_listed_backward: Bool }
  where 1 <= steps.size <= 6

type Threshold = undated(Cents) | dated(Steps<Cents>)

// Leap days are unusual around 2000 and 2100.
table Era    | year: Int {
  now        | 2027
  millennium | 1998
  century    | 2098
}

data Grant {
  era: Era,
  start: Offset,
  plans: Plans,
  fiscal_start: DayOfYear,
  rates: Steps<Rate>,
  caps: Steps<Cents>?,
  threshold: Threshold,
  fringe_rates: [Steps<FringeRate>; 2],  // for each Group
  excludes_fringe: Bool,
}

// The rest of the model reads a Grant in this form, which is closer to its file.
data Entry { first: Int, last: Int, has_end: Bool, value: Int }
data Item { what: What, cents: Int, days: (Int, Int), is_dated: Bool }
data Year { days: (Int, Int), items: List<Item> }

data Proposal {
  fiscal_start: time.Date,  // Its year is ignored.
  rates: List<Entry>,
  caps: List<Entry>,
  threshold: Int?,
  dated_thresholds: List<Entry>,
  fringe_rates: List<List<Entry>>,  // for each Group
  excludes_fringe: Bool,
  years: List<Year>,
}

fn date(day: Int) -> time.Date { time.Date.from_day_number(day) }

fn new_years_day(year: Int) -> Int { time.Date { year, month: 1, day: 1 }.day_number() }

fn twelve_months(first: Int) -> Int {
  for day in first..=first + 365 {
    if date(day).month == 2 and date(day).day == 29 { return 366 }
  }

  365
}

fn entries<T: Copy>(schedule: Steps<T>, days: (Int, Int), number: fn(T) -> Int) -> List<Entry> {
  var all = List<Entry>(), first = days.0, value = number(schedule.opening)
  for at, step in schedule.steps {
    if step.value is some(changed) { value = number(changed) }
    last =
      (if at == schedule.steps.size - 1 { max(first, days.1) } else { first }) + step.extra_days
    all.push(Entry { first, last, has_end: step.has_end, value })
    first = last + 1
  }

  if schedule.is_listed_backward { all.reverse() }
  all
}

fn value_on(schedule: [Entry], day: Int) -> Int? {
  schedule.first_where(entry => entry.first <= day <= entry.last)?.value
}

fn Line.item(self, year: (Int, Int), caps: [Entry]) -> Item {
  length = year.1 - year.0 + 1
  days = if @between is some((a, b)) {
    (year.0 + min(a % length, b % length), year.0 + max(a % length, b % length))
  } else {
    year
  }

  var cents = Int(@cents)
  if @what is :salary(_, some(nudge), _) and value_on(caps, days.0) is some(cap) {
    cents = max(cap + nudge, 0)
  }

  Item { what: @what, cents, days, is_dated: @between is not none }
}

fn Item.group(self) -> Group? {
  if @what is :salary(_, _, group) { group } else { none }
}

fn Proposal.fringe_rate(self, group: Group, day: Int) -> Int? {
  value_on(@fringe_rates[Int(group)], day)
}

fn Proposal.threshold_on(self, day: Int) -> Int? {
  @threshold else value_on(@dated_thresholds, day)
}

fn Grant.proposal(self) -> Proposal {
  var spans = List<(Int, Int)>(), next = new_years_day(@era.year) + @start
  for plan in @plans {
    first = next + (plan.gap else 0)
    last = first + (plan.cut_to.map(days => Int(days)) else (twelve_months(first) - 1))
    spans.push((first, last))
    next = last + 1
  }

  whole = (spans[0].0, next - 1)
  caps: List<Entry> = if @caps is some(steps) { entries(steps, whole, cap => cap) } else { [] }
  dated_thresholds: List<Entry> = if @threshold is :dated(steps) {
    entries(steps, whole, cents => cents)
  } else {
    []
  }

  Proposal {
    fiscal_start: date(new_years_day(2001) + @fiscal_start),
    rates: entries(@rates, whole, rate => rate),
    caps,
    threshold: if @threshold is :undated(cents) { cents } else { none },
    dated_thresholds,
    fringe_rates: @fringe_rates.map(steps => entries(steps, whole, rate => rate)),
    excludes_fringe: @excludes_fringe,
    years: List.filled_by(spans.size, at => {
      Year { days: spans[at], items: @plans[at].lines.map(line => line.item(spans[at], caps)) }
    }),
  }
}

fn written(cents: Int) -> Text { "{(cents / 100).with_commas()}.{(cents % 100).zero_pad(2)}" }

fn percent(millionths: Int) -> Text {
  var text = "{millionths / 10_000}.{(millionths % 10_000).zero_pad(4)}"
  while text.ends_with("0") { _ = text.pop() }
  "{text.trim_suffix(".")}%"
}

fn dates(range: (Int, Int)) -> Text { "{date(range.0)} to {date(range.1)}" }

fn Entry.dates(self) -> Text {
  if @has_end { dates((@first, @last)) } else { "{date(@first)}" }
}

fn Proposal.file(self) -> Text {
  start = @fiscal_start
  var text = "fiscal-year-starts {start.month.zero_pad(2)}-{start.day.zero_pad(2)}\n"
  text.add("exclude tuition\n")
  for rate in @rates { text.add("rate {percent(rate.value)} from {rate.dates()}\n") }
  for cap in @caps {
    text.add("salary-cap {written(cap.value)} from {cap.dates()}\n")
  }

  if @excludes_fringe { text.add("exclude fringe\n") }
  for group in Group.all {
    for rate in @fringe_rates[Int(group)] {
      text.add("fringe {group.name} {percent(rate.value)} from {rate.dates()}\n")
    }
  }

  if @threshold is some(cents) { text.add("subaward-threshold {written(cents)}\n") }
  for threshold in @dated_thresholds {
    text.add("subaward-threshold {written(threshold.value)} from {threshold.dates()}\n")
  }

  for year in @years {
    text.add("year from {dates(year.days)}\n")
    for item in year.items {
      amount = written(item.cents)
      text.add(match item.what {
        :supplies => "cost supplies Kits {amount}"
        :tuition => "cost tuition Bo {amount}"
        :salary(effort, _, _) => "salary Ada {amount} {percent(effort)}"
        :subaward(is_lake) => "subaward {partners[Int(is_lake)]} {amount}"
      })

      if item.group() is some(group) { text.add(" fringe {group.name}") }
      if item.is_dated { text.add(" from {dates(item.days)}") }
      text.add("\n")
    }
  }

  text
}

fn nearest(numerator: Int, denominator: Int) -> Int {
  (2 * numerator + denominator) / (2 * denominator)
}

// Adds to an exact running total, and returns how far that moves once it's rounded.
fn advance(edit total: Int, numerator: Int, denominator: Int) -> Int {
  total += numerator
  nearest(total, denominator) - nearest(total - numerator, denominator)
}

// A salary's days in one part, and their exact amounts.
data Stint { first: Int, is_capped: Bool, paid: Int = 0, allowed: Int = 0 }

fn Stint.is_barely_capped(self, out_of: Int) -> Bool {
  @is_capped and @allowed % out_of > 0 and @allowed / out_of == @paid / out_of
}

// Returns what's paid on each of the item's days, and for a salary, what the cap allows. A salary
// is entered on its first day in each part.
fn Item.by_day(self, year: Year, grant: Proposal) -> Map<Int, (Int, Int)> {
  days = List.filled_by(@days.1 - @days.0 + 1, nth => @days.0 + nth)
  var cents = Map<Int, (Int, Int)>(), paid = 0, capped = 0
  :salary(effort, _, _) = @what else {
    for day in days { cents[day] = (advance(edit paid, @cents, days.size), 0) }
    return cents
  }

  var stints = List<Stint>()
  for day in days {
    if day == @days.0 or grant.ends_a_part(year, day - 1) {
      is_capped = @cents > (value_on(grant.caps, day) else @cents)
      stints.push(Stint { first: day, is_capped })
    }

    edit stint = stints[stints.size - 1]
    stint.paid += @cents * effort
    stint.allowed += min(@cents, value_on(grant.caps, day) else @cents) * effort
    cents[day] = (0, 0)
  }

  // The parts within the cap are counted first, then the barely capped ones, and then the rest.
  out_of = 1_000_000 * twelve_months(year.days.0)
  for stint in stints.sorted_by(stint => (stint.is_capped, not stint.is_barely_capped(out_of))) {
    cents[stint.first] =
      (advance(edit paid, stint.paid, out_of), advance(edit capped, stint.allowed, out_of))
  }

  // The barely capped ones hand in their odd cents, which go back out to the earliest of them.
  barely = stints.filter(stint => stint.is_barely_capped(out_of))
  odd_paid = barely.sum(stint => cents[stint.first].0 - stint.paid / out_of)
  odd_allowed = barely.sum(stint => cents[stint.first].1 - stint.paid / out_of)
  for nth, stint in barely {
    whole = stint.paid / out_of
    cents[stint.first] = (whole + Int(nth < odd_paid), whole + Int(nth < odd_allowed))
  }

  cents
}

fn Proposal.starts_fiscal_year(self, day: Int) -> Bool {
  date(day).month == @fiscal_start.month and date(day).day == @fiscal_start.day
}

fn Proposal.ends_a_part(self, year: Year, day: Int) -> Bool {
  @starts_fiscal_year(day + 1)
    or value_on(@rates, day + 1) != value_on(@rates, day)
    or value_on(@caps, day + 1) != value_on(@caps, day)
    or @threshold_on(day + 1) != @threshold_on(day)
    or Group.all.any(group => {
      @fringe_rate(group, day + 1) != @fringe_rate(group, day)
        and year.items.any(item => item.group() == group)
    })
}

// What a line has come to in the current part.
data Tally { days: Int = 0, paid: Int = 0, capped: Int = 0 }

data Figures { direct: Int = 0, eligible: Int = 0, overhead: Int = 0 }

// The report so far, with single spaces and no blank lines, and what's needed for its last tables.
data Model {
  printed: List<Text> = [],
  spent: Map<Text, Int> = Map(),   // for each subaward, in the order that they're first listed
  earned: Map<Text, Int> = Map(),  // how much of that has earned overhead
  years: List<Figures> = [],
  over_cap: List<Int> = [],
  fringe_over_cap: List<Int> = [],
  pay: List<Map<Int, (Int, Int)>> = [],  // each year's salary and fringe, by the line's position
}

fn squeezed(line: Str) -> Text { line.words().list().join(" ") }

fn Model.print(edit self, line: Str) { @printed.push(squeezed(line)) }

fn fraction(day_count: Int, out_of: Int) -> Text {
  if day_count == out_of { "" } else { " x {day_count}/{out_of}" }
}

// Each of these four returns what's charged, and what's eligible.
fn Model.salary(edit self, annual: Int, cap: Int?, worked: Str, tally: Tally) -> (Int, Int) {
  pay = "{written(annual)} x {worked}"
  paid = written(tally.paid)
  allowed = min(annual, cap else annual)
  if allowed == annual {
    @print("Ada (salary) {pay} {paid} {paid}")
    return (tally.paid, tally.paid)
  }

  cents = tally.capped
  charged = written(cents)
  @print("Ada (salary, capped) {written(allowed)} x {worked} {charged} {charged}")
  @print("before the cap {pay} = {paid}")
  @print("excess, not charged {paid} - {charged} = {written(tally.paid - cents)}")
  @over_cap[@years.size] += tally.paid - cents
  (cents, cents)
}

fn Model.fringe(
  edit self,
  grant: Proposal,
  group: Group,
  day: Int,
  salary: Int,
  excess: Int?,
) -> (Int, Int) {
  rate = grant.fringe_rate(group, day) else panic("every day of the line has a fringe rate")
  charged = nearest(salary * rate, 1_000_000)
  (note, eligible) = if grant.excludes_fringe { (", excluded", 0) } else { ("", charged) }
  arithmetic = "{written(salary)} x {percent(rate)}"
  @print("Ada (fringe, {group.name}{note}) {arithmetic} {written(charged)} {written(eligible)}")
  if excess is some(cents) {
    lost = nearest(cents * rate, 1_000_000)
    @print("on the excess, not charged {written(cents)} x {percent(rate)} = {written(lost)}")
    @fringe_over_cap[@years.size] += lost
  }

  (charged, eligible)
}

fn Model.cost(edit self, label: Str, charged: Int, eligible: Int) -> (Int, Int) {
  @print("{label} {written(charged)} {written(eligible)}")
  (charged, eligible)
}

fn Model.subaward(edit self, name: Str, spread: Str, charged: Int, threshold: Int) -> (Int, Int) {
  left_before = max(threshold - @spent[name], 0)
  @spent[name] += charged
  left = max(threshold - @spent[name], 0)
  eligible = left_before - left
  @earned.get_or_insert(name, 0) += eligible
  @print("{name} (subaward) {spread} {written(charged)} {written(eligible)}")
  @print(
    if left_before == 0 {
      "allowance already used up"
    } else {
      "allowance {written(left_before)} - {written(eligible)} = {written(left)} left"
    }
  )

  (charged, eligible)
}

// It's the calendar year of the last day before the fiscal year next starts.
fn Proposal.fiscal_year(self, day: Int) -> Int {
  var last = day
  while not @starts_fiscal_year(last + 1) { last += 1 }
  date(last).year
}

fn Model.part(
  edit self,
  grant: Proposal,
  year: Year,
  part: (Int, Int),
  tallies: [Tally],
) -> Figures {
  cap = value_on(grant.caps, part.0)
  length = (part.1 - part.0 + 1).with_noun("day", "days")
  cap_note = cap.map(cents => ", salary cap {written(cents)}") else ""
  threshold_note = value_on(grant.dated_thresholds, part.0)
      .map(cents => ", subaward threshold {written(cents)}")
    else ""
  terms = "{length}{cap_note}{threshold_note}"
  @print("FY{grant.fiscal_year(part.0)}: {dates(part)} {terms} Charged Eligible")

  var figures = Figures {}
  for at, item in year.items {
    tally = tallies[at]
    if tally.days == 0 { continue }
    spread = written(item.cents) + fraction(tally.days, item.days.1 - item.days.0 + 1)
    (charged, eligible) = match item.what {
      :supplies => @cost("Kits (supplies) {spread}", tally.paid, tally.paid)
      :tuition => @cost("Bo (tuition, excluded) {spread}", tally.paid, 0)
      :salary(effort, _, group) => {
        worked = percent(effort) + fraction(tally.days, twelve_months(year.days.0))
        (salary, eligible_salary) = @salary(item.cents, cap, worked, tally)
        excess: Int? = if item.cents > (cap else item.cents) { tally.paid - salary } else { none }
        (fringe, eligible_fringe) = if group is some(named) {
          @fringe(grant, named, min(part.1, item.days.1), salary, excess)
        } else {
          (0, 0)
        }

        edit pay = @pay[@years.size][at]
        pay = (pay.0 + salary, pay.1 + fringe)
        (salary + fringe, eligible_salary + eligible_fringe)
      }
      :subaward(is_lake) => {
        threshold = grant.threshold_on(min(part.1, item.days.1))
          else panic("every day of a subaward has a threshold")
        @subaward(partners[Int(is_lake)], spread, tally.paid, threshold)
      }
    }

    figures.direct += charged
    figures.eligible += eligible
  }

  rate = value_on(grant.rates, part.0) else panic("every day has a rate")
  figures.overhead = nearest(figures.eligible * rate, 1_000_000)
  @print("Direct costs {written(figures.direct)} {written(figures.eligible)}")
  @print("Overhead {written(figures.eligible)} x {percent(rate)} {written(figures.overhead)}")
  figures
}

fn Model.addition(edit self, label: Str, amounts: [Int]) -> Int {
  arithmetic: Text = if amounts.size == 1 { "" } else { amounts.map(written).join(" + ") }
  @print("{label} {arithmetic} {written(amounts.sum())}")
  amounts.sum()
}

fn Model.year(edit self, grant: Proposal, index: Int) {
  year = grant.years[index]
  @print("YEAR {index + 1}: {dates(year.days)}")
  @over_cap.push(0)
  @fringe_over_cap.push(0)
  @pay.push(Map())
  for at, item in year.items {
    if item.what is :salary(_, _, _) { @pay[index][at] = (0, 0) }
    if item.what is :subaward(is_lake) { _ = @spent.get_or_insert(partners[Int(is_lake)], 0) }
  }

  by_day = year.items.map(item => item.by_day(year, grant))
  var parts = List<Figures>(), part_start = year.days.0
  var tallies = List.filled(year.items.size, Tally {})
  for day in year.days.0..=year.days.1 {
    for at, edit tally in tallies {
      (paid, capped) = by_day[at].get(day) else continue
      tally = Tally { days: tally.days + 1, paid: tally.paid + paid, capped: tally.capped + capped }
    }

    if day == year.days.1 or grant.ends_a_part(year, day) {
      parts.push(@part(grant, year, (part_start, day), tallies))
      part_start = day + 1
      tallies = List.filled(year.items.size, Tally {})
    }
  }

  @print("Year {index + 1} in all")
  direct = @addition("Direct costs", parts.map(part => part.direct))
  eligible = @addition("Eligible", parts.map(part => part.eligible))
  overhead = @addition("Overhead", parts.map(part => part.overhead))
  _ = @addition("Total", [direct, overhead])
  @years.push(Figures { direct, eligible, overhead })
}

fn summary_amounts(years: [Figures]) -> Text {
  direct = years.sum(year => year.direct)
  overhead = years.sum(year => year.overhead)
  [direct, years.sum(year => year.eligible), overhead, direct + overhead].map(written).join(" ")
}

fn with_total(salary: Int, fringe: Int) -> Text {
  [salary, fringe, salary + fringe].map(written).join(" ")
}

fn Model.last_tables(edit self, grant: Proposal) {
  @print("SUMMARY")
  @print("Year Dates Direct Eligible Overhead Total")
  for index in 0..@years.size {
    @print("{index + 1} {dates(grant.years[index].days)} {summary_amounts([@years[index]])}")
  }

  whole = (grant.years[0].days.0, grant.years[@years.size - 1].days.1)
  @print("All {dates(whole)} {summary_amounts(@years)}")

  has_fringe = grant.years.any(year => year.items.any(item => item.group() is not none))
  if has_fringe {
    @print("SALARY AND FRINGE, charged to the grant")
    @print("Year Person Salary Fringe Total")
    for index, lines in copy @pay {
      for _, pay in lines { @print("{index + 1} Ada {with_total(pay.0, pay.1)}") }
    }

    all = @pay.flat_map(lines => lines.values())
    @print("All {with_total(all.sum(pay => pay.0), all.sum(pay => pay.1))}")
  }

  if not @spent.is_empty() {
    @print("SUBAWARDS, over the whole grant")
    @print("Subaward Charged Eligible")
    for name, cents in copy @spent {
      eligible = if grant.threshold is some(threshold) {
        min(cents, threshold)
      } else {
        @earned[name]
      }

      @print("{name} {written(cents)} {written(eligible)}")
    }
  }

  if @over_cap.sum() > 0 {
    @print("SALARY ABOVE THE CAP, not charged to the grant")
    if has_fringe {
      @print("Year Excess Fringe Total")
      for index, cents in copy @over_cap {
        @print("{index + 1} {with_total(cents, @fringe_over_cap[index])}")
      }

      @print("All {with_total(@over_cap.sum(), @fringe_over_cap.sum())}")
    } else {
      @print("Year Excess")
      for index, cents in copy @over_cap { @print("{index + 1} {written(cents)}") }
      @print("All {written(@over_cap.sum())}")
    }
  }
}

fn Proposal.report(self) -> List<Text> {
  var model = Model {}
  model.print("TERMS")
  model.print("Fiscal year starts {time.month_names[@fiscal_start.month - 1]} {@fiscal_start.day}")
  model.print(
    if @caps.is_empty() { "Salary cap none" } else { "Salary cap by date, as shown for each part" }
  )
  model.print(
    if @dated_thresholds.is_empty() {
      "Subaward threshold {@threshold.map(written) else "none"}"
    } else {
      "Subaward threshold by date, as shown for each part"
    }
  )
  model.print("Excluded categories tuition{if @excludes_fringe { ", fringe" } else { "" }}")
  for index in 0..@years.size { model.year(self, index) }
  model.last_tables(self)
  model.print("Costs are divided by calendar days. A part may be a cent away from its own")
  model.print("arithmetic, so that the parts add back up to the cost.")
  model.printed
}

// What the program itself makes of a file.
fn calculated(file: Str) -> (reader.Proposal, List<YearSheet>) {
  proposal = proposal_of(file)
  sheets = worksheet.calculate(proposal.policy, proposal.years)
  (proposal, sheets)
}

fn printed_report(file: Str) -> List<Text> {
  (proposal, sheets) = calculated(file)
  output = report.render(proposal.policy, proposal.years, sheets)
  output.lines().map(squeezed).filter(line => not line.is_empty())
}

test "every line of the report matches a day-by-day model" (grant: Grant) {
  proposal = grant.proposal()
  expect printed_report(proposal.file()) == proposal.report()
}

// Something to leave out of a grant's terms.
type Hole =
  | rate(entry: u8, days: Offset, is_at_start: Bool)
  | cap(entry: u8, days: Offset, is_at_start: Bool)
  | fringe(Group, entry: u8, days: Offset, is_at_start: Bool)
  | threshold
  | dated_threshold(entry: u8, days: Offset, is_at_start: Bool)

fn shorten(edit schedule: List<Entry>, choice: u8, days: Int, is_at_start: Bool) {
  if schedule.is_empty() { return }

  // An entry with no end would run on into the hole.
  for edit entry in schedule { entry.has_end = true }
  edit entry = schedule[Int(choice) % schedule.size]
  lost = min(days + 1, entry.last - entry.first)
  if is_at_start { entry.first += lost } else { entry.last -= lost }
}

// Every reason that there is to refuse the budget.
fn Proposal.gaps(self) -> List<Gap> {
  var gaps = List<Gap>()
  for year in @years {
    for day in year.days.0..=year.days.1 {
      if value_on(@rates, day) is none { gaps.push(:no_rate(day)) }
    }

    for item in year.items {
      if item.what is :subaward(_) and @threshold is none and @dated_thresholds.is_empty() {
        gaps.push(:threshold_never_given)
      }

      if item.what is :salary(_, _, _) and not @caps.is_empty() {
        for day in item.days.0..=item.days.1 {
          if value_on(@caps, day) is none { gaps.push(:no_cap(day)) }
        }
      }
    }
  }

  for group in Group.all {
    if @days_without_rate(group).min() is some(day) { gaps.push(:no_fringe_rate(group.name, day)) }
  }

  if not @dated_thresholds.is_empty() and @days_without_threshold().min() is some(day) {
    gaps.push(:no_threshold(day))
  }

  gaps
}

fn Proposal.days_without_threshold(self) -> List<Int> {
  var days = List<Int>()
  for year in @years {
    for item in year.items.filter(item => item.what is :subaward(_)) {
      for day in item.days.0..=item.days.1 {
        if @threshold_on(day) is none { days.push(day) }
      }
    }
  }

  days
}

fn Proposal.days_without_rate(self, group: Group) -> List<Int> {
  var days = List<Int>()
  for year in @years {
    for item in year.items.filter(item => item.group() == group) {
      for day in item.days.0..=item.days.1 {
        if @fringe_rate(group, day) is none { days.push(day) }
      }
    }
  }

  days
}

test "a hole in the terms is named, unless the budget doesn't fall in it" (
  grant: Grant,
  hole: Hole,
) {
  var proposal = grant.proposal()
  match hole {
    :rate(entry, days, is_at_start) => shorten(edit proposal.rates, entry, days, is_at_start)
    :cap(entry, days, is_at_start) => shorten(edit proposal.caps, entry, days, is_at_start)
    :fringe(group, entry, days, is_at_start) => {
      shorten(edit proposal.fringe_rates[Int(group)], entry, days, is_at_start)
    }
    :threshold => {
      proposal.threshold = none
      proposal.dated_thresholds = []
    }
    :dated_threshold(entry, days, is_at_start) => {
      shorten(edit proposal.dated_thresholds, entry, days, is_at_start)
    }
  }

  printed = printed_report(proposal.file()) catch Gap(gap) {
    expect proposal.gaps().has(gap)
    return
  }

  expect proposal.gaps().is_empty()
  expect printed == proposal.report()
}

fn Proposal.without_groups(self) -> Proposal {
  var plain = self
  for edit year in plain.years {
    for edit item in year.items {
      if item.what is :salary(effort, nudge, _) { item.what = :salary(effort, nudge, none) }
    }
  }

  plain
}

// What each line of each year is charged, leaving out any fringe.
fn charges(file: Str) -> List<List<Int>> {
  (_, sheets) = calculated(file)
  sheets.map(sheet => {
    List.filled_by(sheet.parts[0].shares.size, at => sheet.line_totals(at).0.units)
  })
}

test "naming a group never changes what a line is charged over its year" (grant: Grant) {
  proposal = grant.proposal()
  expect charges(proposal.file()) == charges(proposal.without_groups().file())
}

test "if no salary names a group, the fringe rates change nothing" (grant: Grant) {
  proposal = grant.proposal().without_groups()
  bare = Proposal { ..proposal, fringe_rates: [[], []] }
  expect printed_report(proposal.file()) == printed_report(bare.file())
}

test "dating a threshold that never changes alters only the terms and the headings" (
  grant: Grant,
  cents: Cents,
) {
  undated = Proposal { ..grant.proposal(), threshold: cents, dated_thresholds: [] }
  first = undated.years[0].days.0
  entry = Entry { first, last: first, has_end: false, value: cents }
  dated = Proposal { ..undated, threshold: none, dated_thresholds: [entry] }
  expect printed_report(undated.file()) == printed_report(dated.file()).map(line => {
    line
      .replace(", subaward threshold {written(cents)}", "")
      .replace("threshold by date, as shown for each part", "threshold {written(cents)}")
  })
}

test "damaged input is refused or reported, and never panics" (position: u16, new_byte: u8?) {
  var input = concat([example_terms, example_budget])
  index = Int(position) % input.size
  if new_byte is some(byte) { input[index] = byte } else { input.truncate(index) }
  printed = printed_report(input.utf8_lossy()) catch _ { return }
  expect printed.has("SUMMARY")
}
