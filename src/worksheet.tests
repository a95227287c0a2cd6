import ./budget { Kind }
import ./days { FiscalStart, Span }
import ./helpers { day, span }
import ./money { Rate }
import ./schedule { Dated, Schedule }

// The rate is 50% until June 30, 2027, and then 60%.
fn sample_policy() -> Policy {
  var rates = Schedule<Rate>()
  expect rates.add(Dated { first: day("2026-07-01"), last: none, value: 50 })
  expect rates.add(Dated { first: day("2027-07-01"), last: none, value: 60 })
  Policy { fiscal_start: FiscalStart { month: 7, day: 1 }, rates, excluded: Set.of(["tuition"]) }
}

fn calendar_year(year: Int, lines: [(Kind, Text, Amount)]) -> Year {
  dates = span("{year}-01-01", "{year}-12-31")
  Year { dates, items: lines.map(((kind, name, amount)) => Item { kind, name, amount, dates }) }
}

fn part_totals(policy: Policy, years: [Year]) -> List<Totals> {
  calculate(policy, years).flat_map(sheet => sheet.parts.map(part => part.totals))
}

test "each part gets its own rate, and an excluded cost earns nothing" {
  year = calendar_year(2027, [(:cost("supplies"), "Kits", 36_500), (:cost("tuition"), "Bo", 3650)])
  expect part_totals(sample_policy(), [year]) == [
    Totals { direct: 19_910, eligible: 18_100, overhead: 9050 },
    Totals { direct: 20_240, eligible: 18_400, overhead: 11_040 },
  ]
  expect calculate(sample_policy(), [year])[0].totals().cost() == 60_240
}

test "a cost on one day gets that day's rate" {
  (date, overhead) = each(("2027-06-30", Usd(500)), ("2027-07-01", Usd(600)))
  trip = Item { kind: :cost("travel"), name: "Trip", amount: 1000, dates: span(date, date) }
  year = Year { dates: span("2027-01-01", "2027-12-31"), items: [trip] }
  expect calculate(sample_policy(), [year])[0].totals().overhead == overhead
}

fn with_caps(caps: [(Str, Amount)]) -> Policy {
  var policy = sample_policy()
  for (first, value) in caps {
    expect policy.caps.add(Dated { first: day(first), last: none, value })
  }

  policy
}

fn salary_sheet(policy: Policy, annual: Amount) -> YearSheet {
  calculate(policy, [calendar_year(2027, [(:salary(20, none), "Ada", annual)])])[0]
}

test "a salary is charged at the cap times the effort, and the excess earns nothing" {
  (annual, charged, excess) = each(
    (Usd(150_000), Usd(30_000), Usd(0)),
    (Usd(200_000), Usd(40_000), Usd(0)),
    (Usd(250_000), Usd(40_000), Usd(10_000)),
  )
  sheet = salary_sheet(with_caps([("2027-01-01", 200_000)]), annual)
  expect sheet.totals().direct == charged
  expect sheet.totals().eligible == charged
  expect sheet.over_cap() == excess
}

test "each part gets its own cap" {
  sheet = salary_sheet(with_caps([("2027-01-01", 182_500), ("2027-10-01", 400_000)]), 365_000)
  expect sheet.parts.map(part => part.totals.eligible) == [18_100, 9200, 18_400]
  expect sheet.over_cap() == 27_300
}

// These used to come to a cent more, since each cap had a running total of its own.
test "a change of cap doesn't add a cent to the year" {
  // The exact amounts are 102,365.753 and 101,919.452.
  (annual, allowed) = each((Usd(250_000), Usd(102_365.75)), (Usd(228_000), Usd(101_919.45)))
  policy = with_caps([("2026-01-01", 225_000), ("2027-01-01", 230_000)])
  dates = span("2026-07-01", "2027-06-30")
  year = Year {
    dates,
    items: [Item { kind: :salary(45, none), name: "Ada", amount: annual, dates }],
  }

  sheet = calculate(policy, [year])[0]
  expect sheet.totals().direct == allowed
  expect sheet.totals().direct + sheet.over_cap() == annual.mul_div(45, 100, :half_up)
}

// Twelve monthly payments of 18,491.67 come to four cents more than the cap.
test "a salary that's barely above the cap is charged all that the cap allows" {
  year = calendar_year(2027, [(:salary(5, none), "Ada", 221_900.04)])
  sheet = calculate(with_caps([("2027-01-01", 221_900)]), [year])[0]
  expect sheet.totals().direct == 11_095
  expect sheet.over_cap() == 0
}

test "a barely capped salary loses nothing, however many parts the year has" {
  var policy = with_caps([("2027-01-01", 221_900)])
  policy.rates = Schedule<Rate>()
  for nth in 0..365 {
    value: Rate = if nth % 2 == 0 { 50 } else { 51 }
    expect policy.rates.add(Dated { first: day("2027-01-01") + nth, last: none, value })
  }

  sheet = salary_sheet(policy, 221_901)
  expect sheet.parts.size == 365
  expect sheet.totals().direct == 44_380
  expect sheet.over_cap() == 0.20
}

test "with no caps at all, a salary is charged in full" {
  expect salary_sheet(sample_policy(), 900_000).totals().eligible == 180_000
}

test "a salary on a day that the caps leave out is refused, but other costs aren't" {
  policy = with_caps([("2027-02-01", 200_000)])
  expect salary_sheet(policy, 1000) fails Gap.no_cap(day("2027-01-01"))
  year = calendar_year(2027, [(:cost("supplies"), "Kits", 500)])
  expect calculate(policy, [year])[0].totals().eligible == 500
}

fn with_threshold() -> Policy {
  Policy { ..sample_policy(), subaward_threshold: :fixed(25_000) }
}

fn subaward(name: Str, amount: Amount) -> (Kind, Text, Amount) { (:subaward(name), name, amount) }

fn eligible_by_year(years: [Year]) -> List<Usd> {
  calculate(with_threshold(), years).map(sheet => sheet.totals().eligible)
}

test "an allowance is used once across the whole grant" {
  years = [2027, 2028, 2029].map(year => calendar_year(year, [subaward("a", 15_000)]))
  expect eligible_by_year(years) == [15_000, 10_000, 0]
}

test "each subaward has its own allowance, which its lines share" {
  first = calendar_year(2027, [subaward("a", 20_000), subaward("b", 1000), subaward("a", 20_000)])
  second = calendar_year(2028, [subaward("a", 5), subaward("b", 90_000)])
  expect eligible_by_year([first, second]) == [26_000, 24_000]
}

test "the allowance goes to the earliest dollars, at their rate" {
  expect part_totals(with_threshold(), [calendar_year(2027, [subaward("a", 36_500)])]) == [
    Totals { direct: 18_100, eligible: 18_100, overhead: 9050 },
    Totals { direct: 18_400, eligible: 6900, overhead: 4140 },
  ]
}

test "the earliest dollars come first even if they're listed last" {
  items = ["2027-12-01", "2027-02-01"].map(date => {
    Item { kind: :subaward("a"), name: "a", amount: 25_000, dates: span(date, date) }
  })

  year = Year { dates: span("2027-01-01", "2027-12-31"), items }
  expect part_totals(with_threshold(), [year]).map(totals => totals.eligible) == [25_000, 0]
}

fn with_thresholds(thresholds: [(Str, Day?, Amount)]) -> Policy {
  var amounts = Schedule<Amount>()
  for (first, last, value) in thresholds {
    expect amounts.add(Dated { first: day(first), last, value })
  }

  Policy { ..sample_policy(), subaward_threshold: :dated(amounts) }
}

// The subaward spends 100 a day, and the parts end in June, September and December.
test "each part goes by its own threshold, and only the first dollars earn overhead" {
  (before, after, eligible) = each(
    (Amount(25_000), Amount(50_000), [Usd(18_100), 6900, 9200]),
    (Amount(25_000), Amount(30_000), [Usd(18_100), 6900, 2700]),
    (Amount(10_000), Amount(25_000), [Usd(10_000), 0, 0]),
    (Amount(50_000), Amount(30_000), [Usd(18_100), 9200, 2700]),
    (Amount(50_000), Amount(25_000), [Usd(18_100), 9200, 0]),
  )
  policy = with_thresholds([("2027-01-01", none, before), ("2027-10-01", none, after)])
  totals = part_totals(policy, [calendar_year(2027, [subaward("a", 36_500)])])
  expect totals.map(part => part.eligible) == eligible
}

test "a subaward needs a threshold on just its own days, and the first without one is named" {
  policy = with_thresholds([("2027-02-01", day("2027-02-28"), 25_000)])
  dates = span("2027-01-01", "2027-12-31")
  items = [("a", "2027-02-28"), ("a", "2027-05-01"), ("b", "2027-04-01")].map(((name, date)) => {
    Item { kind: :subaward(name), name, amount: 1000, dates: span(date, date) }
  })

  expect part_totals(policy, [Year { dates, items: items[..1] }]).map(totals => totals.eligible)
    == [0, 1000, 0, 0]
  expect calculate(policy, [Year { dates, items }]) fails Gap.no_threshold(day("2027-04-01"))
}

// The cap is 225,000, and the faculty's fringe rate is 30% for 2027.
fn with_fringe() -> Policy {
  var policy = with_caps([("2027-01-01", 225_000)])
  edit rates = policy.fringe_rates.get_or_insert("faculty", Schedule<FringeRate>())
  expect rates.add(Dated { first: day("2027-01-01"), last: day("2027-12-31"), value: 30 })
  policy
}

test "fringe follows the capped salary, and is eligible unless it's excluded" {
  (excluded, eligible) = each(("faculty", Usd(58_500)), ("fringe", Usd(45_000)))
  policy = Policy { ..with_fringe(), excluded: Set.of([excluded]) }
  sheet = calculate(policy, [calendar_year(2027, [(:salary(20, "faculty"), "Ada", 250_000)])])[0]
  expect sheet.totals().direct == 58_500
  expect sheet.totals().eligible == eligible

  // The exact amounts are 743.835 and 756.165, and each half goes up.
  expect sheet.parts.map(part => part.shares[0].fringe?.on_excess else 0) == [743.84, 756.17]
}

test "a group's first day without a rate is named, even if its line is listed last" {
  items = ["2028-03-01", "2027-12-31", "2028-02-01"].map(date => {
    Item { kind: :salary(20, "faculty"), name: "Ada", amount: 1000, dates: span(date, date) }
  })

  year = Year { dates: span("2027-07-01", "2028-06-30"), items }
  expect calculate(with_fringe(), [year]) fails Gap.no_fringe_rate("faculty", day("2028-02-01"))
}
