// Hours as the clocks at the site show them, wherever the reader is.
import time { Date, TimeOfDay }
import zone { LocalTime, Zone }

const dublin: Zone = zone.parse_posix("GMT0IST,M3.5.0/1,M10.5.0") else panic("the rule is valid")
const hour_in_ms = 3_600_000

pub fn hour_of(moment: Moment) -> Int { moment.ms().floor_div(hour_in_ms) }

pub fn moment_of(hour: Int) -> Moment {
  Moment.checked_from_ms(hour * hour_in_ms) else panic("a period is within a Moment's range")
}

pub fn date_of(hour: Int) -> Date { dublin.to_local(moment_of(hour)).date }

pub fn hour_of_day(hour: Int) -> time.Hour { dublin.to_local(moment_of(hour)).time.hour }

// If the clocks show this hour twice, it's the first. If they skip it, it's the next.
pub fn hour_on(date: Date, shown: time.Hour) -> Int {
  wall = LocalTime { date, time: TimeOfDay { hour: shown, minute: 0, second: 0, ms: 0 } }
  match dublin.to_moment(wall) {
    :unique(moment) | :ambiguous(moment, _) | :skipped(_, moment) => hour_of(moment)
  }
}

// A day has from 23 to 25 hours.
pub fn hours_on(date: Date) -> List<Int> {
  midnight = hour_on(date, 0)
  List.filled_by(25, i => midnight + i).filter(hour => date_of(hour) == date)
}

pub fn clock(hour: Int) -> Text { clock_at(moment_of(hour)) }

fn clock_at(moment: Moment) -> Text {
  is_repeated = dublin.to_moment(dublin.to_local(moment)) is :ambiguous(_, _)
  dublin.format(if is_repeated { "%H:%M %Z" } else { "%H:%M" }, moment)
}

pub fn day(hour: Int) -> Text { dublin.format("%a %-d %b", moment_of(hour)) }

pub fn day_and_clock(hour: Int) -> Text { "{day(hour)}, {clock(hour)}" }

pub fn to_the_minute(moment: Moment) -> Text {
  "{dublin.format("%a %-d %b %Y", moment)}, {clock_at(moment)}"
}

pub fn span(start: Int, end: Int, has_year: Bool = false) -> Text {
  year = if has_year { " {date_of(start).year}" } else { "" }
  from = "{day(start)}{year}, {clock(start)}"
  if date_of(start) == date_of(end) { return "{from}–{clock(end)}" }
  if date_of(start) == date_of(end - 1) { return "{from}–24:00" }
  "{from} to {day_and_clock(end)}"
}
