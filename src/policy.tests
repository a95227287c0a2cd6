import ./helpers { day, span }
import ./schedule { Dated }

fn july_policy(rates: [(Str, Rate)]) -> Policy {
  var policy = Policy { fiscal_start: FiscalStart { month: 7, day: 1 }, rates: Schedule<Rate>() }
  for (first, value) in rates {
    expect policy.rates.add(Dated { first: day(first), last: none, value })
  }

  policy
}

fn outline(policy: Policy, first: Str, last: Str, groups: Set<Text> = Set()) -> List<Text> {
  policy.divide(span(first, last), groups).map(period => {
    "FY{period.terms.fiscal_year} {period.dates} {money.percent(period.terms.rate)}"
  })
}

test "a year is divided at the fiscal year boundary, even if the rate stays the same" {
  expect outline(july_policy([("2020-07-01", 50)]), "2027-01-01", "2027-12-31")
    == ["FY2027 2027-01-01 to 2027-06-30 50%", "FY2028 2027-07-01 to 2027-12-31 50%"]
}

test "a year that's also a fiscal year stays whole" {
  policy = july_policy([("2027-07-01", 50), ("2028-07-01", 52)])
  expect outline(policy, "2027-07-01", "2028-06-30") == ["FY2028 2027-07-01 to 2028-06-30 50%"]
}

test "a year is also divided where only the rate changes" {
  policy = july_policy([("2020-07-01", 50), ("2027-07-01", 52), ("2027-12-31", 54)])
  expect outline(policy, "2027-06-30", "2027-12-31") == [
    "FY2027 2027-06-30 to 2027-06-30 50%",
    "FY2028 2027-07-01 to 2027-12-30 52%",
    "FY2028 2027-12-31 to 2027-12-31 54%",
  ]
}

test "a day with no rate is refused" {
  policy = july_policy([("2027-01-02", 50)])
  expect policy.divide(span("2027-01-01", "2027-12-31"), Set()) fails Gap.no_rate(day("2027-01-01"))
}

test "a year is divided where the salary cap changes" {
  var policy = july_policy([("2020-07-01", 50)])
  expect policy.caps.add(Dated { first: day("2028-01-01"), last: none, value: 200_000 })
  expect outline(policy, "2027-07-01", "2028-06-30")
    == ["FY2028 2027-07-01 to 2027-12-31 50%", "FY2028 2028-01-01 to 2028-06-30 50%"]
}

test "a year is divided where the subaward threshold starts, changes or runs out" {
  var amounts = Schedule<Amount>()
  expect amounts.add(Dated { first: day("2027-08-01"), last: none, value: 25_000 })
  expect amounts.add(Dated { first: day("2027-10-01"), last: none, value: 25_000 })
  expect amounts.add(Dated { first: day("2028-01-01"), last: day("2028-05-31"), value: 50_000 })
  policy = Policy { ..july_policy([("2020-07-01", 50)]), subaward_threshold: :dated(amounts) }
  expect outline(policy, "2027-07-01", "2028-06-30") == [
    "FY2028 2027-07-01 to 2027-07-31 50%",
    "FY2028 2027-08-01 to 2027-12-31 50%",
    "FY2028 2028-01-01 to 2028-05-31 50%",
    "FY2028 2028-06-01 to 2028-06-30 50%",
  ]
}

test "a year is divided where a named group's fringe rate starts, changes or runs out" {
  var policy = july_policy([("2020-07-01", 50)])
  rates: [(Text, Str, Day?, FringeRate)] = [
    ("staff", "2027-08-01", none, 25),
    ("staff", "2027-10-01", none, 25),
    ("staff", "2028-01-01", day("2028-05-31"), 27),
    ("student", "2028-03-01", none, 8),
  ]
  for (group, first, last, value) in rates {
    edit schedule = policy.fringe_rates.get_or_insert(group, Schedule<FringeRate>())
    expect schedule.add(Dated { first: day(first), last, value })
  }

  expect outline(policy, "2027-07-01", "2028-06-30") == ["FY2028 2027-07-01 to 2028-06-30 50%"]
  expect outline(policy, "2027-07-01", "2028-06-30", Set.of(["faculty", "staff"])) == [
    "FY2028 2027-07-01 to 2027-07-31 50%",
    "FY2028 2027-08-01 to 2027-12-31 50%",
    "FY2028 2028-01-01 to 2028-05-31 50%",
    "FY2028 2028-06-01 to 2028-06-30 50%",
  ]
}
