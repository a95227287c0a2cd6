import ./helpers { day, span }

test "a span includes both of its ends" {
  year = span("2027-01-01", "2027-12-31")
  expect year.days() == 365
  expect year.days_in(span("2026-07-01", "2027-06-30")) == 181
  expect year.days_in(span("2027-12-31", "2028-06-30")) == 1
  expect year.days_in(span("2028-01-01", "2028-06-30")) == 0
  expect "{year}" == "2027-01-01 to 2027-12-31"
}

test "twelve months have 366 days only if they include a February 29" {
  expect year_length(day(each("2027-03-01", "2028-01-01", "2028-02-29", "9999-12-31"))) == 366
  expect year_length(day(each("2027-02-28", "2028-03-01", "2100-01-01"))) == 365
}

fn fiscal_year_of(date_text: Str, start: Str) -> Int? {
  (try FiscalStart.parse(start)).fiscal_year(day(date_text))
}

expect fiscal_year_of("2027-06-30", "07-01") == 2027
expect fiscal_year_of("2027-07-01", "07-01") == 2028
expect fiscal_year_of("2027-04-05", "04-06") == 2027
expect fiscal_year_of("2027-05-01", "04-06") == 2028
expect fiscal_year_of("2027-01-01", "01-01") == 2027
expect fiscal_year_of("2027-12-31", "01-01") == 2027

test "a fiscal year starts on a day that every year has" {
  expect FiscalStart.parse(each("02-29", "13-01", "7-1", "July", "")) is none
}
