// Where a period's start goes when just its hour, or just its date, is changed in the form.
import time { Date }
import ../irish_time { date_of, hour_of_day, hour_on }
import ./booking { Period, Start }

// Keeps the period's date, even if a tab that missed a change offered the hours of another.
pub fn move_to_hour(edit period: Period, offered: Int) {
  date = date_of(period.start)
  hour = if date == date_of(offered) { offered } else { hour_on(date, hour_of_day(offered)) }
  if Start.of(hour) is some(start) { period.start = start }
}

// Keeps the hour on the clock. A date that a period can't have changes nothing.
pub fn move_to_date(edit period: Period, date: Date) {
  if date == date_of(period.start) { return }
  if Start.of(hour_on(date, hour_of_day(period.start))) is some(start) { period.start = start }
}

test "the second 01:00 of the night that the clocks go back can be chosen, and is kept" {
  night = Date.parse("2027-10-31") else panic("it's a date")
  second = hour_on(night, 1) + 1
  var period = Period { start: hour_on(night, 9), length: 2 }
  move_to_hour(edit period, second)
  move_to_date(edit period, night)
  expect period == Period { start: second, length: 2 }
}
