import ./booking { Booking, Period }
import ./permit { Job, Plan }
import ./plant { Breaker, Equipment }

pub fn booked(start: u8, end: u8, breakers: [Breaker]) -> Booking {
  Booking { period: Period { start, length: end - start }, breakers }
}

pub fn plan_for(equipment: Equipment, booking: Booking) -> Plan {
  Plan { job: Job { title: "Service", company: "Boyne", lead: "Eoin" }, equipment, booking }
}
