// Which breakers are open when. An hour is a count of hours since 1970 in UTC, so overlaps and
// lengths stay right on the nights when the clocks change.
import json { Json }
import ./plant { Breaker }

// This is long enough for a bank holiday weekend.
pub const max_length = 72

// The limit keeps a period within the years that a date can have.
pub type Start = Int where 0 <= it <= 70_000_000
pub type Length = Int where 1 <= it <= max_length

pub data Period is Json { start: Start, length: Length }

// The breakers are due to be closed again as this hour begins.
pub fn Period.end(self) -> Int { @start + @length }

pub fn Period.has(self, hour: Int) -> Bool { @start <= hour < @end() }

pub fn Period.overlaps(self, other: Period) -> Bool {
  claim result == any hour: Int { @has(hour) and other.has(hour) }

  first = max(@start, other.start)
  @has(first) and other.has(first)
}

pub data Booking is Json { period: Period, breakers: List<Breaker> }

pub fn Booking.opens(self, breaker: Breaker, hour: Int) -> Bool {
  @period.has(hour) and @breakers.has(breaker)
}

// Some bookings may have been dropped or cut short, but none has been added or has grown.
pub spec fn is_less_work(less: [Booking], more: [Booking]) -> Bool {
  every it in less {
    any other in more { it.is_part_of(other) }
  }
}

pub spec fn Booking.is_part_of(self, whole: Booking) -> Bool {
  @breakers == whole.breakers
    and whole.period.start <= @period.start
    and @period.end() <= whole.period.end()
}

// The breakers that are open in an hour, under one booking and the others together.
pub fn open_at(hour: Int, own: Booking, others: [Booking]) -> List<Breaker> {
  claim every breaker: Breaker {
    result.has(breaker)
      == (own.opens(breaker, hour) or any other in others { other.opens(breaker, hour) })
  }

  Breaker.all.filter(
    breaker => own.opens(breaker, hour) or others.any(it => it.opens(breaker, hour))
  )
}

// The first later start, as some other work ends, at which this period would overlap nothing.
pub fn Period.next_clear_start(self, others: [Booking]) -> Start? {
  claim if result is some(start) {
    start > @start and every other in others { not other.period.overlaps(Period { ..self, start }) }
  }

  ends = others.filter_map(it => Start.of(it.period.end()))
  ends
    .filter(
      start => start > @start and not others.any(it => it.period.overlaps(Period { ..self, start }))
    )
    .min()
}

test "a gap that's too short isn't offered" {
  others =
    [Start(20), 8, 14].map(start => Booking { period: Period { start, length: 4 }, breakers: [] })
  expect Period { start: 9, length: 2 }.next_clear_start(others) == 12
  expect Period { start: 9, length: 3 }.next_clear_start(others) == 24
}

test "a period that begins as another ends doesn't overlap it" {
  morning = Period { start: 8, length: 4 }
  expect not morning.overlaps(Period { start: 12, length: 1 })
  expect morning.overlaps(Period { start: 11, length: 1 })
  expect morning.overlaps(Period { start: 0, length: 72 })
}
