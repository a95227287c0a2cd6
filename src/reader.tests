// How each kind of line is read. Names and categories have tests of their own.
import ./fields { Mistake }
import ./helpers { day, opening, proposal_of, span, verdict }

// Lines, words and comments

test "a file may have comments, blank lines, CR LF and a byte-order mark" {
  proposal = proposal_of(
    "\u{feff}# Ada's grant\r\n\r\n{opening}\r\n"
      + "  cost Travel \"O'Hare #2\" $1,200 on 2027-03-04  # it's cheap\r\n"
      + "exclude Equipment \"Patient  Care\""
  )
  dates = span("2027-03-04", "2027-03-04")
  expect proposal.years[0].items
    == [Item { kind: :cost("travel"), name: "O'Hare #2", amount: 1200, dates }]
  expect proposal.policy.excluded.keys() == ["equipment", "patient care"]
  expect proposal.policy.rates.on(day("2027-06-30")) == 50
  expect proposal.policy.rates.on(day("2027-07-01")) is none
}

test "a line can't be lost in a comment or a list, for want of a line feed" {
  before = each("# Our terms", "exclude tuition")
  line_break = each("\r", "\u{b}", "\u{c}", "\u{85}", "\u{2028}", "\u{2029}")
  expect verdict("{before}{line_break}exclude equipment")
    == "4: this has a line break that isn't LF or CR LF. Save the file with one of those"
}

expect verdict("exclude tuition\r\r\nexclude equipment\r") == "accepted"

test "stray quotes don't pair up, and swallow what's between them" {
  line = each(
    "cost travel O'Hare 5,000 # last year's 450",
    `cost supplies Pipe2" 500 # or the 3" 700`,
    "exclude children's equipment women's",
    `exclude "tuition""equipment"`,
  )
  expect verdict(line).starts_with("4: a quote isn't closed")
}

test "a backslash is kept" {
  expect proposal_of(opening + "\n" + `cost supplies R\D 5`).years[0].items[0].name == `R\D`
}

test "an exclude line that was pasted from a document is read as it looks, or refused" {
  expect proposal_of("{opening}\nexclude tuition\u{a0}equipment").policy.excluded.keys()
    == ["tuition", "equipment"]
  expect verdict("exclude \u{201c}patient care\u{201d}")
    == `4: put a name in straight double quotes, as in "Lake State", and not in curly ones`
}

// What someone may write to qualify a line, or to remark on it.
table Aside | written: Str {
  since     | "from 2028-01-01"
  until     | "To June"
  one_day   | "ON 2028-01-01"
  bare_date | "2028-01-01"
  over      | "over 5000"
  under     | "Under 5000"
  above     | "above 5k"
  below     | "below 5k"
  sign      | ">5000"
  dollars   | "$5,000"
  slashes   | "// travel earns overhead"
  dash      | "\u{2014} but not travel"
  brackets  | "(but not travel)"
}

test "no kind of line takes in a date, a limit or a note that follows its end" {
  line = each(
    "rate 52% from 2028-01-01 to 2028-12-31",
    "salary-cap 5 from 2028-01-01 to 2028-12-31",
    "fringe staff 5% from 2028-01-01 to 2028-12-31",
    "subaward-threshold 5 from 2028-01-01 to 2028-12-31",
    "exclude tuition",
    "eligible travel",
    "year from 2028-01-01 to 2028-12-31",
    "salary Ada 5 20% on 2027-03-04",
    "subaward Lake 5 on 2027-03-04",
    "cost travel Trip 5 on 2027-03-04",
  )
  aside = each(Aside.all).written
  expect proposal_of("{opening}\n{line} # {aside}") == proposal_of("{opening}\n{line}")
  expect verdict("{line} {aside}").starts_with("4: ")
  expect verdict("{line}# {aside}").starts_with("4: ")
}

// Mistakes on any kind of line

test "a line that's malformed is refused" {
  expect verdict("costs travel Trip 5").ends_with(`but found "costs"`)
  expect verdict("cost travel 500") == "4: expected an amount such as 1,250.00, but the line ends"
  expect verdict("cost travel Trip -5") == `4: expected an amount such as 1,250.00, but found "-5"`
  expect verdict(`cost travel " " 5`) == `4: expected a description, but found " "`
  expect verdict("cost travel Trip 5 000") == `4: expected "from" and a date, but found "000"`
  expect verdict("cost travel O'Hare 5").starts_with("4: a quote isn't closed")
  expect verdict("cost travel Trip 5 on 2027-02-29")
    == `4: expected a date such as 2027-07-01, but found "2027-02-29"`
  expect verdict("cost travel Trip 5 on 2027-02-28 x")
    == `4: expected the end of the line, but found "x"`
  expect verdict("rate 0.5 from 2028-01-01").starts_with("4: expected a percentage")
  expect verdict("exclude") == "4: expected a category, but the line ends"
  expect proposal_of("fiscal-year-starts 02-29") fails BadLine {
    line_number: 1,
    message: `expected a month and day such as 07-01, but found "02-29"`,
  }
}

test "a line that contradicts another is refused" {
  expect verdict("fiscal-year-starts 10-01") == "4: the fiscal year's start was already given"
  expect verdict("rate 52% from 2027-06-30") == "4: this rate's dates overlap another rate's"
  expect verdict("rate 52% from 2028-01-02 to 2028-01-01") == "4: 2028-01-01 is before 2028-01-02"
  expect verdict("year from 2027-12-31 to 2028-06-30")
    == "4: this year has to start after the one before it, 2027-01-01 to 2027-12-31"
  expect verdict("cost travel Trip 5 from 2027-12-01 to 2028-01-01")
    == "4: these dates aren't within their budget year, 2027-01-01 to 2027-12-31"
}

test "the limits" {
  expect verdict("rate 1000% from 2028-01-01") == "accepted"
  expect verdict("rate 1000.0001% from 2028-01-01") == "4: a rate can't be above 1000%"
  expect verdict("year from 2028-02-29 to 2029-02-28") == "accepted"
  expect verdict("year from 2028-01-01 to 2029-01-01")
    == "4: a budget year can't be longer than twelve months"
  expect verdict("cost a b 1,000,000,000,000,000\ncost a b 0.01")
    == "5: the amounts add up to more than 1,000,000,000,000,000.00"
}

test "what's required can't be left out" {
  expect proposal_of("") fails Mistake { message: "there's no \"fiscal-year-starts\" line" }
  expect proposal_of("fiscal-year-starts 07-01") fails Mistake {
    message: "there's no \"year\" line",
  }

  expect proposal_of("cost travel Trip 5") fails BadLine { line_number: 1, .. }
}

// Salaries and fringe

test "salaries and caps" {
  proposal =
    proposal_of("{opening}\nsalary-cap 200,000 from 2027-01-01\nsalary Ada 250,000 8.3333%")
  expect proposal.policy.caps.on(day("2027-01-01")) == 200_000
  expect proposal.years[0].items[0].kind == :salary(8.3333, none)
  expect verdict("salary Ada 250,000 100.0001%") == "4: a share of time can't be above 100%"
  expect verdict("salary-cap 1 from 2027-01-01\nsalary-cap 2 from 2027-01-01")
    == "5: this cap's dates overlap another cap's"
  expect verdict(each("cost Salaries Ada 250,000", "exclude salary"))
    .ends_with("can't be a category")
}

test "a salary may name a group, after its share of time and before its dates" {
  item = proposal_of("{opening}\nsalary Ada 5 20% fringe Faculty on 2027-03-04").years[0].items[0]
  expect item.kind == :salary(20, "faculty")
  expect item.dates == span("2027-03-04", "2027-03-04")
  expect verdict("salary Ada 5 20% fringe") == "4: expected a group of employees, but the line ends"
  expect verdict("salary Ada 5 20% on 2027-03-04 fringe faculty")
    == `4: expected the end of the line, but found "fringe"`
  line = each("salary Ada 5 20% fringe staff", "cost travel Trip 5", "subaward Lake 5")
  expect verdict("{line} fringe faculty") == `4: expected "from" and a date, but found "fringe"`
}

test "each group has its own fringe rates, which may come anywhere" {
  policy = proposal_of("""
    fringe "Research  Staff" 25% from 2026-07-01
    {opening}
    fringe student 0% from 2026-07-01 to 2027-06-30
    cost travel Trip 5
    fringe "research staff" 100% from 2027-07-01
    """).policy
  expect policy.fringe_rate("research staff", day("2026-06-30")) is none
  expect policy.fringe_rate("research staff", day("2027-06-30")) == 25
  expect policy.fringe_rate("research staff", day("2027-07-01")) == 100
  expect policy.fringe_rate("student", day("2027-06-30")) == 0
  expect policy.fringe_rate("student", day("2027-07-01")) is none
  expect policy.fringe_rate("faculty", day("2027-07-01")) is none
}

test "a fringe rate that's malformed, too high or overlapping is refused" {
  expect verdict("fringe") == "4: expected a group of employees, but the line ends"
  expect verdict("fringe 30% from 2027-01-01").starts_with("4: expected a percentage")
  expect verdict("fringe staff 30%") == `4: expected "from" and a date, but the line ends`
  expect verdict("fringe staff 100.0001% from 2027-01-01") == "4: a fringe rate can't be above 100%"
  expect verdict("fringe staff 30% from 2026-07-01 to 2027-06-30\nfringe Staff 32% from 2027-06-30")
    == `5: this fringe rate's dates overlap another's for "staff"`
}

// Thresholds

test "there's one threshold, and no way around it" {
  expect proposal_of("{opening}\nsubaward-threshold 25,000").policy.subaward_threshold
    == :fixed(25_000)
  expect verdict("subaward-threshold 1\nsubaward-threshold 1")
    == "5: the subaward threshold was already given"
  expect verdict("cost {each("subaward", "Subawards")} Lake 90,000")
    .ends_with("can't be a category")
}

test "thresholds may be dated, in any order" {
  threshold = proposal_of("""
    subaward-threshold 50,000 from 2027-07-01
    {opening}
    subaward-threshold 25,000 from 2026-07-01 to 2027-06-29
    """).policy.subaward_threshold
  expect threshold.on(day(each("2026-06-30", "2027-06-30"))) is none
  expect threshold.on(day(each("2026-07-01", "2027-06-29"))) == 25_000
  expect threshold.on(day(each("2027-07-01", "9999-12-31"))) == 50_000
}

test "a threshold that's malformed or overlapping is refused" {
  expect verdict("subaward-threshold 25 000") == `4: expected the end of the line, but found "000"`
  expect verdict("subaward-threshold 1 to 2027-06-30")
    == `4: expected the end of the line, but found "to"`
  expect verdict("subaward-threshold 25 000 from 2027-07-01")
    == `4: expected "from" and a date, but found "000"`
  expect verdict("subaward-threshold 1 from 2027-07-01\nsubaward-threshold 1 from 2027-07-01")
    == "5: this threshold's dates overlap another threshold's"
}

test "a threshold with no dates can't come before or after a dated one" {
  (first, second) = each(("1", "2 from 2027-07-01"), ("2 from 2027-07-01", "1"))
  expect verdict("subaward-threshold {first}\nsubaward-threshold {second}")
    == "5: a subaward threshold with no dates applies on every day, so it has to be the only one"
}
