fn days_of(first: Int, last: Int) -> Span { Span { first, last } }

test "a cent that can't be divided is counted once" {
  expect List.filled_by(3, day => cost_share(100, days_of(0, 2), days_of(day, day)))
    == [33.33, 33.34, 33.33]
  expect List.filled_by(2, day => cost_share(0.01, days_of(0, 1), days_of(day, day))) == [0.01, 0]
}

test "a cost falls only on its own dates" {
  expect cost_share(100, days_of(10, 19), each(days_of(0, 9), days_of(20, 29))) == 0
  expect cost_share(100, days_of(10, 19), days_of(0, 12)) == 30
  expect cost_share(money.max_amount, days_of(10, 19), days_of(0, 365)) == money.max_amount
}

test "a salary is prorated over twelve months, whatever the length of the work" {
  summer = Work { effort: 50, dates: days_of(100, 172), year_length: 365 }
  expect salary_share(100_000, summer, days_of(0, 364), 0) == 10_000
  expect salary_share(100_000, summer, days_of(0, 100), 0) == 136.99
  first_day = summer.salary_days(100_000, days_of(0, 100))
  expect salary_share(100_000, summer, days_of(101, 364), first_day) == 9863.01
}
