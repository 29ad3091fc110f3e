import ./booking { Booking, Period }
import ./exposure { exposures_of, of_customer }
import ./permit { Job, Plan }
import ./plant { Breaker, Equipment }
import ./register { Register }
import ./signatures { Acknowledgment }

pub fn booked(start: u8, end: u8, breakers: [Breaker]) -> Booking {
  Booking { period: Period { start, length: end - start }, breakers }
}

pub fn plan_for(equipment: Equipment, booking: Booking) -> Plan {
  Plan { job: Job { title: "Service", company: "Boyne", lead: "Eoin" }, equipment, booking }
}

pub fn sign_all(edit book: Register, number: Int) {
  request = book.draft(number)
  (own, others) = (request.plan.booking, book.approved.bookings())
  for customer in request.signatures.missing(own, others) {
    accepted = of_customer(exposures_of(own, others), customer)
    book.acknowledge(number, customer, Acknowledgment { signer: "Orla", accepted })
  }
}
