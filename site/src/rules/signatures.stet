// Customers' acknowledgments. Each one keeps what the customer was shown, so that it can be
// compared with their exposure after any change.
import json { Json }
import ./booking { Booking }
import ./exposure { Exposure, affected_customers, exposures_of, lists_exposures, loss_at }
import ./plant { Customer, Rack }
import ./supply { Loss }

pub data Acknowledgment is Json { signer: Text, accepted: List<Exposure> }

pub spec fn Acknowledgment.accepts(self, hour: Int, rack: Rack, loss: Loss) -> Bool {
  any it in @accepted {
    it.hour == hour and it.rack == rack and loss.is_within(it.loss)
  }
}

// In none of the booking's hours does a rack of this customer's lose more than they accepted.
pub spec fn Acknowledgment.covers(
  self,
  customer: Customer,
  own: Booking,
  others: [Booking],
) -> Bool {
  every hour in own.period.start..own.period.end() {
    every rack: Rack {
      loss = loss_at(hour, rack, own, others)
      if rack.customer == customer and loss != :nothing { @accepts(hour, rack, loss) }
    }
  }
}

pub fn Acknowledgment.is_outgrown(self, customer: Customer, exposures: [Exposure]) -> Bool {
  exposures.any(it => it.rack.customer == customer and not it.is_within(@accepted))
}

// Those in `cleared` count for nothing. They're kept to tell a customer why they're being asked
// again.
pub data Signatures is Json {
  standing: Map<Customer, Acknowledgment> = Map(),
  cleared: Map<Customer, Acknowledgment> = Map(),
}

// No acknowledgment that stands has been outgrown.
pub spec fn Signatures.are_current(self, own: Booking, others: [Booking]) -> Bool {
  every customer, signed in @standing { signed.covers(customer, own, others) }
}

pub spec fn Signatures.accept(self, hour: Int, rack: Rack, loss: Loss) -> Bool {
  loss == :nothing
    or (@standing.get(rack.customer) is some(signed) and signed.accepts(hour, rack, loss))
}

// Whatever a rack loses in the booking's hours, its customer has accepted.
pub spec fn Signatures.are_complete(self, own: Booking, others: [Booking]) -> Bool {
  every hour in own.period.start..own.period.end() {
    every rack: Rack { @accept(hour, rack, loss_at(hour, rack, own, others)) }
  }
}

pub fn Signatures.missing(self, own: Booking, others: [Booking]) -> List<Customer> {
  claim if @are_current(own, others) { result.is_empty() == @are_complete(own, others) }

  affected_customers(exposures_of(own, others)).filter(customer => not @standing.has(customer))
}

// Returns false if the customer was shown less than they're now exposed to.
pub fn Signatures.add(
  edit self,
  customer: Customer,
  signed: Acknowledgment,
  own: Booking,
  others: [Booking],
) -> Bool {
  claim result == signed.covers(customer, own, others)
  claim every it: Customer {
    @standing.get(it)
      == if result and it == customer { some(signed) } else { (old @standing).get(it) }
  }

  claim if (old self).are_current(own, others) { @are_current(own, others) }

  if signed.is_outgrown(customer, exposures_of(own, others)) { return false }
  @standing[customer] = signed
  @cleared.swap_remove(customer)
  true
}

// An acknowledgment has gone if and only if its exposure has grown, and none is new or altered.
pub spec fn Signatures.are_left_of(
  self,
  before: Signatures,
  own: Booking,
  others: [Booking],
) -> Bool {
  every customer: Customer {
    match before.standing.get(customer) {
      some(signed) if signed.covers(customer, own, others) => @standing.get(customer) == signed
      else => not @standing.has(customer)
    }
  }
}

pub fn Signatures.clear_outgrown(edit self, own: Booking, others: [Booking]) {
  claim @are_current(own, others)
  claim @are_left_of(old self, own, others)

  exposures = exposures_of(own, others)
  for customer, signed in @standing {
    if signed.is_outgrown(customer, exposures) { @cleared[customer] = signed }
  }

  @standing.retain((customer, signed) => not signed.is_outgrown(customer, exposures))
}
