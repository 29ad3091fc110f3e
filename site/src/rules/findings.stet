// Exposures gathered up for people to read.
import ./booking { Booking }
import ./exposure { Exposure, exposures_of, loss_at }
import ./plant { Customer, Rack }
import ./supply { Loss }

// A loss is caused `together` if neither this permit nor the other work would cause it alone.
pub table Cause | label: Str {
  this_permit   | "This permit"
  other_work    | "Other work"
  together      | "Only together"
}

// Some of a customer's racks, which have the same loss for the same reason from `start` to `end`.
pub data Finding {
  start: Int,
  end: Int,
  customer: Customer,
  loss: Loss,
  cause: Cause,
  racks: List<Rack>,
}

spec fn cause_at(hour: Int, rack: Rack, own: Booking, others: [Booking]) -> Cause {
  loss = loss_at(hour, rack, own, others)
  if loss == loss_at(hour, rack, own, []) { return :this_permit }
  if loss == loss_at(hour, rack, Booking { ..own, breakers: [] }, others) {
    :other_work
  } else {
    :together
  }
}

spec fn is_true_group(
  group: (Int, Customer, Loss, Cause),
  racks: [Rack],
  own: Booking,
  others: [Booking],
) -> Bool {
  (hour, customer, loss, cause) = group
  own.period.has(hour) and loss != :nothing and not racks.is_empty() and every rack in racks {
    rack.customer == customer
      and loss == loss_at(hour, rack, own, others)
      and cause == cause_at(hour, rack, own, others)
  }
}

// The rows show every loss in the booking's hours, under the rack's own customer, and nothing else.
pub spec fn shows_losses(hourly: [Finding], own: Booking, others: [Booking]) -> Bool {
  is_true = every it in hourly {
    it.end == it.start + 1
      and is_true_group((it.start, it.customer, it.loss, it.cause), it.racks, own, others)
  }

  is_whole = every hour in own.period.start..own.period.end() {
    every rack: Rack {
      loss_at(hour, rack, own, others) == :nothing
        or any it in hourly { it.start == hour and it.racks.has(rack) }
    }
  }

  is_true and is_whole
}

// Each of these is one hour long. They're in order of time, with each hour's worst first.
pub fn findings_by_hour(own: Booking, others: [Booking]) -> List<Finding> {
  claim shows_losses(result, own, others)
  claim every i in 1..result.size { result[i - 1].start <= result[i].start }

  alone = Set.of(exposures_of(own, []))
  without = Set.of(exposures_of(Booking { ..own, breakers: [] }, others))

  var groups = Map<(Int, Customer, Loss, Cause), List<Rack>>()
  exposures = exposures_of(own, others)
  for at, it in exposures {
    invariant every group, racks in groups { is_true_group(group, racks, own, others) }
    invariant every done in exposures[..at] {
      groups.get((done.hour, done.rack.customer, done.loss, cause_of(done, alone, without)))
          is some(racks)
        and racks.has(done.rack)
    }

    groups.get_or_insert((it.hour, it.rack.customer, it.loss, cause_of(it, alone, without)), [])
      .push(it.rack)
  }

  found = groups.map(((hour, customer, loss, cause), racks) => Finding {
    start: hour,
    end: hour + 1,
    customer,
    loss,
    cause,
    racks,
  })

  // Each exposure's group has become a row, and sorting only moves the rows.
  prove every done in exposures {
    any it in found { it.start == done.hour and it.racks.has(done.rack) }
  }

  prove shows_losses(found, own, others)
  found.sorted_by(it => (it.start, -Int(it.loss), Int(it.customer)))
}

fn cause_of(exposed: Exposure, alone: Set<Exposure>, without: Set<Exposure>) -> Cause {
  if alone.has(exposed) { return :this_permit }
  if without.has(exposed) { :other_work } else { :together }
}

pub spec fn is_shown(exposed: Exposure, customer: Customer, rows: [Finding]) -> Bool {
  any it in rows {
    it.customer == customer
      and it.start <= exposed.hour < it.end
      and it.racks.has(exposed.rack)
      and it.loss == exposed.loss
  }
}

// One customer's findings, with those that carry on from one hour to the next joined up.
pub fn stretches_for(customer: Customer, hourly: [Finding]) -> List<Finding> {
  spec run_forward = every it in hourly { it.start < it.end }
  claim every it in result { it.customer == customer }
  claim if run_forward {
    every exposed: Exposure {
      is_shown(exposed, customer, result) == is_shown(exposed, customer, hourly)
    }
  }

  var stretches = List<Finding>()
  for at, finding in hourly {
    invariant if run_forward {
      every it in stretches { it.start < it.end }
    }

    // The stretches so far show just what the hours so far do.
    invariant if run_forward {
      every exposed: Exposure {
        is_shown(exposed, customer, stretches) == is_shown(exposed, customer, hourly[..at])
      }
    }

    if finding.customer != customer { continue }
    match stretches.find_where(it => Finding { ..it, start: it.end, end: finding.end } == finding) {
      some(position) => stretches[position].end = finding.end
      none => stretches.push(finding)
    }
  }

  stretches
}

// A rack that loses its power isn't also counted as losing its backup.
pub data Totals { racks_without_power: Int, racks_without_backup: Int, customers: Int, hours: Int }

pub spec fn loses_power(rack: Rack, hourly: [Finding]) -> Bool {
  any it in hourly { it.loss == :power and it.racks.has(rack) }
}

pub fn totals_of(hourly: [Finding]) -> Totals {
  claim result.racks_without_power == Rack.all.count(rack => loses_power(rack, hourly))

  exposed = Set.of(hourly.flat_map(it => it.racks))
  dark = Set.of(hourly.filter(it => it.loss == :power).flat_map(it => it.racks))
  prove every rack: Rack { dark.has(rack) == loses_power(rack, hourly) }
  proof size_counts_racks(dark)
  proof count_same(Rack.all, rack => dark.has(rack), rack => loses_power(rack, hourly))
  Totals {
    racks_without_power: dark.size,
    racks_without_backup: exposed.size - dark.size,
    customers: Set.of(hourly.map(it => it.customer)).size,
    hours: Set.of(hourly.map(it => it.start)).size,
  }
}

proof fn size_counts_racks(racks: Set<Rack>) {
  claim racks.size == Rack.all.count(rack => racks.has(rack))

  members = Rack.all.filter(rack => racks.has(rack))
  pigeonhole(racks.keys(), rack => rack, members)
  pigeonhole(members, rack => rack, racks.keys())
}
