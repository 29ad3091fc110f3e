// Whether the customers have accepted what some permits cause together. Any permit may be revoked
// or closed while the rest go on, so a loss has to be accepted on one of those that cause it.
import ./exposure { Exposure, loss_at }
import ./permit { Permit }
import ./plant { Breaker, Rack }
import ./supply { Loss, Supply, loss_with, opening_never_helps }

// This permit counts in the hour, and the rack's customer didn't accept that much on it.
pub fn leaves_out(work: Permit, lost: Exposure) -> Bool {
  claim result
    == (work.counted_period().has(lost.hour)
      and not work.signatures.accept(lost.hour, lost.rack, lost.loss))

  if lost.loss == :nothing or not work.counted_period().has(lost.hour) { return false }
  signed = work.signatures.standing.get(lost.rack.customer) else return true
  not lost.is_within(signed.accepted)
}

spec fn opened_unasked(lost: Exposure, permits: [Permit]) -> [Breaker] {
  Breaker.all.filter(breaker => any it in permits {
    leaves_out(it, lost) and it.plan.booking.breakers.has(breaker)
  })
}

// The permits that leave this loss out are enough to cause it.
pub spec fn is_unasked(lost: Exposure, permits: [Permit]) -> Bool {
  (any it in permits { leaves_out(it, lost) })
    and lost.loss.is_within(loss_with(lost.rack, opened_unasked(lost, permits)))
}

pub spec fn have_consent(permits: [Permit]) -> Bool {
  every lost: Exposure { not is_unasked(lost, permits) }
}

// Some permits that would cause losses which nobody accepted on them, from the hour `first`.
pub data Clash { numbers: List<Int>, first: Int, losses: List<Exposure> }

pub fn clash_in(permits: [Permit]) -> Clash? {
  claim (result is none) == have_consent(permits)

  losses = unasked_losses(permits)
  first = try losses.map(it => it.hour).min()
  numbers = permits.filter(it => losses.any(lost => leaves_out(it, lost))).map(it => it.number)
  Clash { numbers, first, losses }
}

pub fn unasked_losses(permits: [Permit]) -> List<Exposure> {
  claim every lost: Exposure { result.has(lost) == is_unasked(lost, permits) }

  var hours = Set<Int>()
  for it in permits {
    period = it.counted_period()
    for hour in period.start..period.end() { hours.add(hour) }
  }

  var found = List<Exposure>()
  for hour in hours { found.append(unasked_in(hour, permits)) }
  found
}

fn unasked_in(hour: Int, permits: [Permit]) -> List<Exposure> {
  claim every lost: Exposure {
    result.has(lost) == (lost.hour == hour and is_unasked(lost, permits))
  }

  // Only a loss that all of the hour's work would cause needs a closer look.
  at_work = permits.filter(it => it.counted_period().has(hour))
  together = Supply(at_work.flat_map(it => it.plan.booking.breakers))
  Rack.all
    .flat_map(rack => Loss.all.map(loss => Exposure { hour, rack, loss }))
    .filter(it => it.loss.is_within(together.loss(it.rack)) and is_caused_unasked(it, at_work))
}

fn is_caused_unasked(lost: Exposure, permits: [Permit]) -> Bool {
  claim result == is_unasked(lost, permits)

  unasked = permits.filter_map(it => if leaves_out(it, lost) { it.plan.booking } else { none })
  if unasked.is_empty() { return false }
  lost.loss.is_within(Supply(unasked.flat_map(it => it.breakers)).loss(lost.rack))
}
