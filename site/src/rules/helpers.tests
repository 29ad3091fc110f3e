import ./booking { Booking, Period }
import ./plant { Breaker }

pub fn booked(start: u8, end: u8, breakers: [Breaker]) -> Booking {
  Booking { period: Period { start, length: end - start }, breakers }
}
