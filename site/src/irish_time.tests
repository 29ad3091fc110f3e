fn on(date: Str, shown: time.Hour) -> Int { hour_on(Date.parse(date) else panic("a date"), shown) }

test "summer time is an hour ahead of UTC, and winter time isn't" {
  expect on("2027-07-01", 9) % 24 == 8
  expect on("2027-01-09", 9) % 24 == 9
}

test "the night that the clocks go forward has no 01:00" {
  hours = hours_on(date_of(on("2027-03-28", 0)))
  expect hours.size == 23 and hours[..3].map(clock) == ["00:00", "02:00", "03:00"]
  expect clock(on("2027-03-28", 1)) == "02:00"
}

test "the night that the clocks go back has two, which are told apart" {
  hours = hours_on(date_of(on("2027-10-31", 0)))
  expect hours.size == 25 and hours[..4].map(clock) == ["00:00", "01:00 IST", "01:00 GMT", "02:00"]
}

test "a span names its second day only if it runs into it" {
  evening = on("2027-01-09", 20)
  expect span(evening, evening + 2) == "Sat 9 Jan, 20:00–22:00"
  expect span(evening, evening + 4) == "Sat 9 Jan, 20:00–24:00"
  expect span(evening, evening + 5) == "Sat 9 Jan, 20:00 to Sun 10 Jan, 01:00"
}

test "a moment is given to the minute that it's in, in summer and in the repeated hour" {
  expect to_the_minute(moment_of(on("2027-07-01", 0)) + 5m + 59s) == "Thu 1 Jul 2027, 00:05"
  expect to_the_minute(moment_of(on("2027-10-31", 1)) + 90m) == "Sun 31 Oct 2027, 01:30 GMT"
}
