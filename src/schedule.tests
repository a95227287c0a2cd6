fn schedule_of(entries: [(Day, Day?, Int)]) -> Schedule<Int> {
  var schedule = Schedule<Int>()
  for (first, last, value) in entries { expect schedule.add(Dated { first, last, value }) }
  schedule
}

test "a value lasts until its end, or else until the next one starts" {
  schedule = schedule_of([(30, none, 3), (10, none, 1), (20, 24, 2)])
  expect schedule.on(9) is none
  expect schedule.on(each(10, 19)) == 1
  expect schedule.on(each(20, 24)) == 2
  expect schedule.on(each(25, 29)) is none
  expect schedule.on(each(30, 2_000_000)) == 3
}

test "no day can have two values" {
  var schedule = schedule_of([(10, 19, 1), (30, none, 2)])
  entry: Dated<Int> = each(
    Dated { first: 19, last: 25, value: 3 },
    Dated { first: 5, last: 10, value: 3 },
    Dated { first: 5, last: 25, value: 3 },
    Dated { first: 15, last: none, value: 3 },
    Dated { first: 30, last: none, value: 3 },
    Dated { first: 25, last: 30, value: 3 },
  )
  expect not schedule.add(entry)
  expect schedule.entries.size == 2
}
