// Reads the input files. README.md describes their format.
import ./budget { Item, Kind, Year }
import ./categories { Categories }
import ./days { FiscalStart, Span }
import ./fields { Fields, refuse }
import ./money { Amount, Effort, FringeRate, Rate }
import ./names { LookAlikes, Name, look_alike_advice }
import ./policy { Policy, Threshold }
import ./schedule { Dated, Schedule }

pub data BadLine { line_number: Int, message: Text }

pub data Proposal { policy: Policy, years: List<Year> }

// What has been read so far, from any number of files.
pub type Reader {
  fiscal_start: FiscalStart? = none,
  rates: Schedule<Rate> = Schedule<Rate>(),
  caps: Schedule<Amount> = Schedule<Amount>(),
  fringe_rates: Map<Text, Schedule<FringeRate>> = Map(),
  groups: LookAlikes = LookAlikes(),  // those that have a fringe rate
  pub readonly categories: Categories = Categories(),
  subaward_threshold: Threshold = :absent,
  subawards: LookAlikes = LookAlikes(),
  years: List<Year> = [],
  is_in_year: Bool = false,  // A year ends with its file, so the next file can't add to it.
  all_amounts: Amount = 0,
}

pub fn Reader.new() -> Reader { Reader {} }

pub fn Reader.read(edit self, text: Str) {
  @is_in_year = false
  for index, line in text.lines() {
    @read_line(line) catch mistake {
      fail BadLine { line_number: index + 1, message: mistake.message }
    }
  }
}

const mixed_thresholds =
  "a subaward threshold with no dates applies on every day, so it has to be the only one"

fn Reader.read_line(edit self, text: Str) {
  var line = Fields(text)
  if line.is_done() { return }

  wanted = "fiscal-year-starts, rate, salary-cap, fringe, "
    + "subaward-threshold, exclude, eligible, year, salary, subaward or cost"
  keyword = line.word(wanted)
  match keyword {
    "fiscal-year-starts" => @read_fiscal_start(edit line)
    "rate" => @read_rate(edit line)
    "salary-cap" => @read_cap(edit line)
    "fringe" => @read_fringe_rate(edit line)
    "subaward-threshold" => @read_threshold(edit line)
    "exclude" => for name in category_list(edit line) { @categories.add_excluded(name) }
    "eligible" => for name in category_list(edit line) { @categories.add_eligible(name) }
    "year" => @read_year(edit line)
    "salary" => @read_salary(edit line)
    "subaward" => @read_subaward(edit line)
    "cost" => @read_cost(edit line)
    else => fail fields.unexpected(wanted, keyword)
  }

  line.end()
}

fn Reader.read_fiscal_start(edit self, edit line: Fields) {
  if @fiscal_start is not none { fail refuse("the fiscal year's start was already given") }
  wanted = "a month and day such as 07-01"
  word = line.word(wanted)
  start = FiscalStart.parse(word) else fail fields.unexpected(wanted, word)
  @fiscal_start = start
}

fn Reader.read_rate(edit self, edit line: Fields) {
  value = Rate.of(line.percent()) else fail refuse("a rate can't be above 1000%")
  (first, last) = line.open_span()
  if not @rates.add(Dated { first, last, value }) {
    fail refuse("this rate's dates overlap another rate's")
  }
}

fn Reader.read_cap(edit self, edit line: Fields) {
  value = line.amount()
  (first, last) = line.open_span()
  if not @caps.add(Dated { first, last, value }) {
    fail refuse("this cap's dates overlap another cap's")
  }
}

fn Reader.read_fringe_rate(edit self, edit line: Fields) {
  group = Name(group_name(edit line))
  value = FringeRate.of(line.percent()) else fail refuse("a fringe rate can't be above 100%")
  (first, last) = line.open_span()
  if @groups.add(group) is some(earlier) {
    fail refuse("\"{group.key}\" looks like the group \"{earlier.key}\". {look_alike_advice}")
  }

  edit rates = @fringe_rates.get_or_insert(group.key, Schedule<FringeRate>())
  if not rates.add(Dated { first, last, value }) {
    fail refuse("this fringe rate's dates overlap another's for \"{group.key}\"")
  }
}

fn group_name(edit line: Fields) -> Text { line.word("a group of employees") }

fn Reader.read_threshold(edit self, edit line: Fields) {
  if line.has("from") { return @read_dated_threshold(edit line) }
  match @subaward_threshold {
    :absent => @subaward_threshold = :fixed(line.amount())
    :fixed(_) => fail refuse("the subaward threshold was already given")
    :dated(_) => fail refuse(mixed_thresholds)
  }
}

fn Reader.read_dated_threshold(edit self, edit line: Fields) {
  value = line.amount()
  (first, last) = line.open_span()
  if @subaward_threshold is :absent { @subaward_threshold = :dated(Schedule<Amount>()) }
  :dated(amounts) = edit @subaward_threshold else fail refuse(mixed_thresholds)
  if not amounts.add(Dated { first, last, value }) {
    fail refuse("this threshold's dates overlap another threshold's")
  }
}

fn category_name(edit line: Fields) -> Name {
  category = Name(line.word("a category"))
  categories.check_name(category)
  category
}

fn category_list(edit line: Fields) -> List<Name> {
  categories.check_unquoted(line.unquoted())
  var all: List<Name> = [category_name(edit line)]
  while not line.is_done() { all.push(category_name(edit line)) }
  all
}

fn Reader.read_year(edit self, edit line: Fields) {
  dates = line.span()
  if dates.days() > days.year_length(dates.first) {
    fail refuse("a budget year can't be longer than twelve months")
  }

  if @years.last() is some(previous) and dates.first <= previous.dates.last {
    fail refuse("this year has to start after the one before it, {previous.dates}")
  }

  @years.push(Year { dates, items: [] })
  @is_in_year = true
}

fn Reader.read_salary(edit self, edit line: Fields) {
  name = line.word("a person's name")
  annual = line.amount()
  effort = Effort.of(line.percent()) else fail refuse("a share of time can't be above 100%")
  group: Text? = if line.accept("fringe") { names.key(group_name(edit line)) } else { none }
  @add_item(edit line, :salary(effort, group), name, annual)
}

fn Reader.read_subaward(edit self, edit line: Fields) {
  name = Name(line.word("a subaward's name"))
  amount = line.amount()
  if @subawards.add(name) is some(earlier) {
    fail refuse(
      "\"{name.spelling}\" looks like the subaward \"{earlier.spelling}\". {look_alike_advice}"
    )
  }

  @add_item(edit line, :subaward(name.key), name.spelling, amount)
}

fn Reader.read_cost(edit self, edit line: Fields) {
  category = category_name(edit line)
  @categories.add_spelling(category)
  name = line.word("a description")
  amount = line.amount()
  @add_item(edit line, :cost(category.key), name, amount)
}

// Adds an item to the latest year. The rest of the line may narrow it to some of that year's days.
fn Reader.add_item(edit self, edit line: Fields, take kind: Kind, take name: Text, amount: Amount) {
  if not @is_in_year {
    fail refuse("this has to come after a \"year\" line in the same file")
  }

  edit year = @years.last() else panic("a year has been read")
  dates = if line.is_done() { year.dates } else { line.span() }
  if not year.dates.covers(dates) {
    fail refuse("these dates aren't within their budget year, {year.dates}")
  }

  @all_amounts = Amount.of(@all_amounts + amount)
    else fail refuse("the amounts add up to more than {money.dollars(money.max_amount)}")
  year.items.push(Item { kind, name, amount, dates })
}

pub fn Reader.finish(take self) -> Proposal {
  fiscal_start = @fiscal_start else fail refuse("there's no \"fiscal-year-starts\" line")
  if @years.is_empty() { fail refuse("there's no \"year\" line") }
  @categories.check(@years)
  Proposal {
    policy: Policy {
      fiscal_start,
      rates: take @rates,
      caps: take @caps,
      excluded: @categories.excluded,
      subaward_threshold: take @subaward_threshold,
      fringe_rates: take @fringe_rates,
    },
    years: take @years,
  }
}
