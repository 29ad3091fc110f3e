// The permits that a first visit finds. They go through the same rules as anyone else's.
import time { Date }
import ./irish_time
import ./rules/booking { Booking, Length, Period }
import ./rules/exposure { exposures_of, of_customer }
import ./rules/permit { Job, Plan }
import ./rules/plant { Customer }
import ./rules/register { Register }
import ./rules/signatures { Acknowledgment }

table contact(customer: Customer) -> Str {
  :carrig  => "Deirdre Walsh"
  :fiachra => "Anil Menon"
  :puca    => "Saoirse Quinn"
  :slaney  => "Tom Redmond"
  :tonn    => "Aoife Brennan"
}

pub fn sample_register(today: Date) -> Register {
  var book = Register()
  {
    book.approve(submit(edit book, pdu_repair(today)), "Niamh Costello", 0)
    book.approve(submit(edit book, ups_service(today)), "Niamh Costello", 0)
    _ = submit(edit book, transformer_test(today))
  } catch _ {
    panic("a sample breaks the rules")
  }

  _ = book.begin(unfinished_draft(today))
  book
}

fn submit(edit book: Register, plan: Plan) -> Int {
  number = book.begin(plan)
  exposures = exposures_of(plan.booking, book.approved.bookings())
  for customer in exposure.affected_customers(exposures) {
    accepted = of_customer(exposures, customer)
    book.acknowledge(number, customer, Acknowledgment { signer: contact(customer), accepted })
  }

  book.finish(number, 0)
  number
}

pub fn days_ahead(today: Date, days: Int, hour: time.Hour, length: Length) -> Period {
  date = today.plus_days(days) else panic("the clock is before the year 9999")
  Period { start: irish_time.hour_on(date, hour), length }
}

fn pdu_repair(today: Date) -> Plan {
  Plan {
    job: Job {
      title: "Replace the metering module",
      company: "Boyne Electrical",
      lead: "Eoin Farrell",
    },
    equipment: :pdu_1a,
    booking: Booking { period: days_ahead(today, 1, 8, 4), breakers: [:a8] },
  }
}

fn ups_service(today: Date) -> Plan {
  Plan {
    job: Job {
      title: "Renew fans and capacitors",
      company: "Corrib Power",
      lead: "Marta Nowak",
      crew: ["Colm Hession"],
    },
    equipment: :ups_b,
    booking: Booking { period: days_ahead(today, 2, 8, 8), breakers: [:b3, :b4, :b5] },
  }
}

fn transformer_test(today: Date) -> Plan {
  Plan {
    job: Job {
      title: "Test the windings",
      company: "Suir High Voltage",
      lead: "Pádraig Lacey",
      crew: ["Femi Adeyemi"],
    },
    equipment: :transformer_a,
    booking: Booking { period: days_ahead(today, 2, 14, 4), breakers: [:a1, :a2] },
  }
}

// This has two mistakes for a visitor to find: it forgets B7, and it overlaps the PDU's repair.
fn unfinished_draft(today: Date) -> Plan {
  Plan {
    job: Job {
      title: "Retorque the busbar joints",
      company: "Dodder Switchgear",
      lead: "Ciarán Byrne",
      crew: ["Lukas Petraitis"],
    },
    equipment: :output_board_b,
    booking: Booking { period: days_ahead(today, 1, 10, 6), breakers: [:b5, :b6] },
  }
}
