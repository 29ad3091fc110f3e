import ./booking { Booking, Period }
import ./exposure { exposures_of, of_customer }
import ./permit { Job, Plan, Signoff }
import ./plant { Breaker, Equipment }
import ./register { Register }
import ./signatures { Acknowledgment }

pub fn booked(start: u8, end: u8, breakers: [Breaker]) -> Booking {
  Booking { period: Period { start, length: end - start }, breakers }
}

pub fn plan_for(equipment: Equipment, booking: Booking) -> Plan {
  Plan { job: Job { title: "Service", company: "Boyne", lead: "Eoin" }, equipment, booking }
}

pub fn sign_all(edit book: Register, number: Int) {
  request = book.draft(number)
  (own, others) = (request.plan.booking, book.approved.bookings())
  for customer in request.signatures.missing(own, others) {
    accepted = of_customer(exposures_of(own, others), customer)
    book.acknowledge(number, customer, Acknowledgment { signer: "Orla", accepted })
  }
}

// Takes a plan all the way to approval, and returns its number.
pub fn approve_plan(edit book: Register, plan: Plan) -> Int {
  number = book.begin(plan)
  sign_all(edit book, number)
  book.finish(number, 0)
  book.approve(number, "Niamh", 0)
  number
}

pub fn signed_at(hour: u8, minute: u8 = 0) -> Signoff {
  at = Moment.checked_from_ms((Int(hour) * 60 + minute) * 60_000) else panic("it's in 1970")
  Signoff { name: "Donal", at }
}
