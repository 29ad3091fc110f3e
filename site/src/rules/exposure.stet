// What a booking exposes racks to, hour by hour, together with the other work in those hours.
import json { Json }
import ./booking { Booking, is_less_work, open_at }
import ./plant { Customer, Rack }
import ./supply { Loss, Supply, loss_with, opening_never_helps }

pub data Exposure is Json { hour: Int, rack: Rack, loss: Loss }

pub spec fn loss_at(hour: Int, rack: Rack, own: Booking, others: [Booking]) -> Loss {
  opaque

  loss_with(rack, open_at(hour, own, others))
}

// The list has every loss in the booking's hours, and nothing else.
pub spec fn lists_exposures(listed: [Exposure], own: Booking, others: [Booking]) -> Bool {
  is_true = every it in listed {
    own.period.has(it.hour)
      and it.loss != :nothing
      and it.loss == loss_at(it.hour, it.rack, own, others)
  }

  is_whole = every hour in own.period.start..own.period.end() {
    every rack: Rack {
      loss_at(hour, rack, own, others) == :nothing
        or any it in listed { it.hour == hour and it.rack == rack }
    }
  }

  is_true and is_whole
}

pub fn exposures_of(own: Booking, others: [Booking]) -> List<Exposure> {
  claim lists_exposures(result, own, others)

  var found = List<Exposure>()
  for hour in own.period.start..own.period.end() { found.append(exposures_at(hour, own, others)) }

  found
}

fn exposures_at(hour: Int, own: Booking, others: [Booking]) -> List<Exposure> {
  claim every it in result {
    it.hour == hour and it.loss != :nothing and it.loss == loss_at(hour, it.rack, own, others)
  }

  claim every rack: Rack {
    loss_at(hour, rack, own, others) == :nothing or any it in result { it.rack == rack }
  }

  traced = Supply(open_at(hour, own, others))
  Rack.all
    .map(rack => Exposure { hour, rack, loss: traced.loss(rack) })
    .filter(it => it.loss != :nothing)
}

// Whether this is no worse than what was accepted for the same rack in the same hour.
pub fn Exposure.is_within(self, accepted: [Exposure]) -> Bool {
  accepted.any(it => it.hour == @hour and it.rack == @rack and @loss.is_within(it.loss))
}

pub fn of_customer(exposures: [Exposure], customer: Customer) -> List<Exposure> {
  exposures.filter(it => it.rack.customer == customer)
}

pub fn affected_customers(exposures: [Exposure]) -> List<Customer> {
  claim every customer: Customer {
    result.has(customer) == any it in exposures { it.rack.customer == customer }
  }

  Customer.all.filter(customer => exposures.any(it => it.rack.customer == customer))
}

// Taking other work away never grows an exposure.
pub proof fn less_work_loses_no_more(own: Booking, less: [Booking], more: [Booking]) {
  require is_less_work(less, more)
  claim every hour in own.period.start..own.period.end() {
    every rack: Rack {
      loss_at(hour, rack, own, less).is_within(loss_at(hour, rack, own, more))
    }
  } by {
    opening_never_helps(rack, open_at(hour, own, less), open_at(hour, own, more))
  }
}

// No loss changes if the other work leaves out this booking, and any that shares no hour with it.
pub proof fn only_overlaps_matter(own: Booking, some_work: [Booking], all_work: [Booking]) {
  require every it in some_work { all_work.has(it) }
  require every it in all_work {
    some_work.has(it) or it == own or not it.period.overlaps(own.period)
  }

  claim every hour in own.period.start..own.period.end() {
    every rack: Rack {
      loss_at(hour, rack, own, some_work) == loss_at(hour, rack, own, all_work)
    }
  } by {
    opening_never_helps(rack, open_at(hour, own, some_work), open_at(hour, own, all_work))
    opening_never_helps(rack, open_at(hour, own, all_work), open_at(hour, own, some_work))
  }
}
