// Exposures gathered up for people to read.
import ./booking { Booking }
import ./exposure { Exposure, exposures_of }
import ./plant { Customer, Rack }
import ./supply { Loss }

// A loss is caused `together` if neither this permit nor the other work would cause it alone.
pub table Cause | label: Str {
  this_permit   | "This permit"
  other_work    | "Other work"
  together      | "Only together"
}

// Some of a customer's racks, which have the same loss for the same reason from `start` to `end`.
pub data Finding {
  start: Int,
  end: Int,
  customer: Customer,
  loss: Loss,
  cause: Cause,
  racks: List<Rack>,
}

// Each of these is one hour long. They're in order of time, with each hour's worst first.
pub fn findings_by_hour(own: Booking, others: [Booking]) -> List<Finding> {
  alone = Set.of(exposures_of(own, []))
  without = Set.of(exposures_of(Booking { ..own, breakers: [] }, others))

  var groups = Map<(Int, Customer, Loss, Cause), List<Rack>>()
  for it in exposures_of(own, others) {
    groups.get_or_insert((it.hour, it.rack.customer, it.loss, cause_of(it, alone, without)), [])
      .push(it.rack)
  }

  found = groups.map(((hour, customer, loss, cause), racks) => Finding {
    start: hour,
    end: hour + 1,
    customer,
    loss,
    cause,
    racks,
  })

  found.sorted_by(it => (it.start, -Int(it.loss), Int(it.customer)))
}

fn cause_of(exposed: Exposure, alone: Set<Exposure>, without: Set<Exposure>) -> Cause {
  if alone.has(exposed) { return :this_permit }
  if without.has(exposed) { :other_work } else { :together }
}

// One customer's findings, with those that carry on from one hour to the next joined up.
pub fn stretches_for(customer: Customer, hourly: [Finding]) -> List<Finding> {
  var stretches = List<Finding>()
  for finding in hourly {
    if finding.customer != customer { continue }
    match stretches.find_where(it => Finding { ..it, start: it.end, end: finding.end } == finding) {
      some(position) => stretches[position].end = finding.end
      none => stretches.push(finding)
    }
  }

  stretches
}

// A rack that loses its power isn't also counted as losing its backup.
pub data Totals { racks_without_power: Int, racks_without_backup: Int, customers: Int, hours: Int }

pub fn totals_of(hourly: [Finding]) -> Totals {
  exposed = Set.of(hourly.flat_map(it => it.racks))
  dark = Set.of(hourly.filter(it => it.loss == :power).flat_map(it => it.racks))
  Totals {
    racks_without_power: dark.size,
    racks_without_backup: exposed.size - dark.size,
    customers: Set.of(hourly.map(it => it.customer)).size,
    hours: Set.of(hourly.map(it => it.start)).size,
  }
}
