// Runs of days, and fiscal years. Days are kept as numbers, and become dates only to be shown.
import time

pub type Day = time.DayNumber

// Both ends are included.
pub data Span { first: Day, last: Day } where first <= last

pub fn Span.days(self) -> Int { @last - @first + 1 }

pub fn Span.covers(self, other: Span) -> Bool { @first <= other.first and other.last <= @last }

// How many of the span's days come on or before `day`.
pub fn Span.days_through(self, day: Int) -> Int {
  if day < @first { 0 } else if day > @last { @days() } else { day - @first + 1 }
}

pub fn Span.days_in(self, other: Span) -> Int {
  claim result == max(0, min(@last, other.last) - max(@first, other.first) + 1)

  @days_through(other.last) - @days_through(other.first - 1)
}

pub Span is Shown {
  fn text(self) -> Text { "{date(@first)} to {date(@last)}" }
}

pub fn date(day: Day) -> time.Date { time.Date.from_day_number(day) }

pub fn parse_day(text: Str) -> Day? { (try time.Date.parse(text)).day_number() }

pub type YearLength = Int where 365 <= it <= 366

// The length of the twelve months that begin on `first`, which depends on their February.
pub fn year_length(first: Day) -> YearLength {
  // They end the day before its anniversary, which is March 1 for a February 29.
  claim every anniversary: time.Date {
    start = date(first)
    is_leap_day = start.month == 2 and start.day == 29
    (month, day) = if is_leap_day { (3, 1) } else { (start.month, start.day) }
    if anniversary.year == start.year + 1
        and anniversary.month == month
        and anniversary.day == day {
      result == anniversary.day_number() - first
    }
  }

  start = date(first)
  february_year = if start.month <= 2 { start.year } else { start.year + 1 }
  if time.days_in_month(february_year, 2) == 29 { 366 } else { 365 }
}

// The day on which every fiscal year begins. It can't be February 29.
pub data FiscalStart { month: time.Month, day: time.Day }
  where day <= time.days_in_month(2001, month)

// Reads MM-DD. It's read in a year with no February 29, since the day has to come every year.
pub fn FiscalStart.parse(text: Str) -> FiscalStart? {
  start = try time.Date.parse("2001-{text}")
  FiscalStart { month: start.month, day: start.day }
}

// A fiscal year is named for the calendar year in which it ends.
pub fn FiscalStart.fiscal_year(self, day: Day) -> Int {
  today = date(day)
  is_calendar_year = @month == 1 and @day == 1
  has_begun = today.month > @month or (today.month == @month and today.day >= @day)
  if has_begun and not is_calendar_year { today.year + 1 } else { today.year }
}

// So a new fiscal year begins on that month and day, and on no other.
pub proof fn fiscal_year_turns_on_its_start(start: FiscalStart, eve: Day, day: Day) {
  require day == eve + 1
  claim if date(day).month == start.month and date(day).day == start.day {
    start.fiscal_year(day) == start.fiscal_year(eve) + 1
      and start.fiscal_year(eve) == date(eve).year
  } else {
    start.fiscal_year(day) == start.fiscal_year(eve)
  }

  time.date_round_trip_from_day(eve)
  time.date_round_trip_from_day(day)
  time.epoch_day_is_monotonic(date(eve), date(day))
}
