// Whether the customers have accepted what some permits cause together. Any permit may be revoked
// or closed while the rest go on, so a loss has to be accepted on one of those that cause it.
import ./booking { open_at }
import ./exposure { Exposure, loss_at }
import ./permit { Permit }
import ./plant { Breaker, Rack }
import ./schedule { Schedule, bookings_of }
import ./supply { Loss, Supply, loss_with, opening_never_helps, same_breakers_same_loss }

// This permit counts in the hour, and the rack's customer didn't accept that much on it.
pub fn leaves_out(work: Permit, lost: Exposure) -> Bool {
  claim result
    == (work.counted_period().has(lost.hour)
      and not work.signatures.accept(lost.hour, lost.rack, lost.loss))

  if lost.loss == :nothing or not work.counted_period().has(lost.hour) { return false }
  signed = work.signatures.standing.get(lost.rack.customer) else return true
  not lost.is_within(signed.accepted)
}

spec fn opened_unasked(lost: Exposure, permits: [Permit]) -> [Breaker] {
  Breaker.all.filter(breaker => any it in permits {
    leaves_out(it, lost) and it.plan.booking.breakers.has(breaker)
  })
}

// The permits that leave this loss out are enough to cause it.
pub spec fn is_unasked(lost: Exposure, permits: [Permit]) -> Bool {
  (any it in permits { leaves_out(it, lost) })
    and lost.loss.is_within(loss_with(lost.rack, opened_unasked(lost, permits)))
}

pub spec fn have_consent(permits: [Permit]) -> Bool {
  every lost: Exposure { not is_unasked(lost, permits) }
}

// Some permits that would cause losses which nobody accepted on them, from the hour `first`.
pub data Clash { numbers: List<Int>, first: Int, losses: List<Exposure> }

pub fn clash_in(permits: [Permit]) -> Clash? {
  claim (result is none) == have_consent(permits)

  losses = unasked_losses(permits)
  first = try losses.map(it => it.hour).min()
  numbers = permits.filter(it => losses.any(lost => leaves_out(it, lost))).map(it => it.number)
  Clash { numbers, first, losses }
}

pub fn unasked_losses(permits: [Permit]) -> List<Exposure> {
  claim every lost: Exposure { result.has(lost) == is_unasked(lost, permits) }

  var hours = Set<Int>()
  for i, it in permits {
    invariant every done in permits[..i] {
      every hour: Int { hours.has(hour) or not done.counted_period().has(hour) }
    }

    period = it.counted_period()
    spec before = hours
    for hour in period.start..period.end() {
      invariant every earlier: Int {
        hours.has(earlier) == (before.has(earlier) or period.start <= earlier < hour)
      }

      hours.add(hour)
    }
  }

  prove every lost: Exposure { hours.has(lost.hour) or not is_unasked(lost, permits) }

  var found = List<Exposure>()
  for hour in hours {
    invariant every lost: Exposure {
      found.has(lost)
        == (hours.has(lost.hour) and not _rest.has(lost.hour) and is_unasked(lost, permits))
    }

    found.append(unasked_in(hour, permits))
  }

  found
}

fn unasked_in(hour: Int, permits: [Permit]) -> List<Exposure> {
  claim every lost: Exposure {
    result.has(lost) == (lost.hour == hour and is_unasked(lost, permits))
  }

  // Only a loss that all of the hour's work would cause needs a closer look.
  at_work = permits.filter(it => it.counted_period().has(hour))
  open = breakers_of(at_work)
  together = Supply(open)
  prove every lost: Exposure {
    if lost.hour == hour {
      is_unasked(lost, permits)
        == (lost.loss.is_within(together.loss(lost.rack)) and is_unasked(lost, at_work))
    }
  } by {
    if lost.hour == hour {
      fewer_cause_no_more(lost, at_work, permits)
      fewer_cause_no_more(lost, permits, at_work)
      opening_never_helps(lost.rack, opened_unasked(lost, at_work), open)
    }
  }

  losses_in(hour)
    .filter(it => it.loss.is_within(together.loss(it.rack)) and is_caused_unasked(it, at_work))
}

// Every loss that any rack could have in this hour.
fn losses_in(hour: Int) -> List<Exposure> {
  claim every lost: Exposure { result.has(lost) == (lost.hour == hour) }

  var all = List<Exposure>()
  for rack in Rack.all {
    for loss in Loss.all { all.push(Exposure { hour, rack, loss }) }
  }

  all
}

fn is_caused_unasked(lost: Exposure, permits: [Permit]) -> Bool {
  claim result == is_unasked(lost, permits)

  unasked = permits.filter(it => leaves_out(it, lost))
  if unasked.is_empty() { return false }
  prove leaves_out(unasked[0], lost)
  open = breakers_of(unasked)
  proof same_breakers_same_loss(open, opened_unasked(lost, permits))
  lost.loss.is_within(Supply(open).loss(lost.rack))
}

fn breakers_of(permits: [Permit]) -> List<Breaker> {
  claim every breaker: Breaker {
    result.has(breaker) == any it in permits { it.plan.booking.breakers.has(breaker) }
  }

  Breaker.all.filter(breaker => permits.any(it => it.plan.booking.breakers.has(breaker)))
}

proof fn fewer_cause_no_more(lost: Exposure, fewer: [Permit], more: [Permit]) {
  require every it in fewer {
    not leaves_out(it, lost) or any other in more {
      leaves_out(other, lost) and other.plan.booking.breakers == it.plan.booking.breakers
    }
  }

  claim if is_unasked(lost, fewer) { is_unasked(lost, more) }

  opening_never_helps(lost.rack, opened_unasked(lost, fewer), opened_unasked(lost, more))
}

// Nobody has to be asked again because permits are dropped or cut short.
pub proof fn less_work_keeps_consent(less: [Permit], more: [Permit]) {
  require have_consent(more)
  require every it in less {
    any other in more {
      identical(it.signatures, other.signatures)
        and it.counted_booking().is_part_of(other.counted_booking())
    }
  }

  claim every lost: Exposure { not is_unasked(lost, less) } by {
    fewer_cause_no_more(lost, less, more)
  }
}

// A new permit's customers accepted all that it causes with the earlier ones.
pub proof fn approving_keeps_consent(before: Schedule, added: Permit, all: [Permit]) {
  require added.is_complete(bookings_of(before.permits))
  require identical(all, before.permits + [added])
  claim every lost: Exposure { not is_unasked(lost, all) } by {
    if leaves_out(added, lost) {
      (own, others) = (added.plan.booking, bookings_of(before.permits))
      prove every it in before.permits { others.has(it.counted_booking()) }
      prove every it in all {
        every breaker in it.plan.booking.breakers {
          not leaves_out(it, lost) or open_at(lost.hour, own, others).has(breaker)
        }
      }

      opening_never_helps(lost.rack, opened_unasked(lost, all), open_at(lost.hour, own, others))
      prove added.signatures.accept(
        lost.hour,
        lost.rack,
        loss_at(lost.hour, lost.rack, own, others),
      )
    } else {
      fewer_cause_no_more(lost, all, before.permits)
    }
  }
}

// If no permit that counts in the hour has accepted a loss, their breakers can't cause it.
pub proof fn some_permit_accepts(lost: Exposure, permits: [Permit], open: [Breaker]) {
  require have_consent(permits) and lost.loss == loss_with(lost.rack, open)
  require any it in permits { it.counted_period().has(lost.hour) }
  require every breaker in open {
    any it in permits { it.counted_booking().opens(breaker, lost.hour) }
  }

  claim any it in permits {
    it.counted_period().has(lost.hour) and not leaves_out(it, lost)
  }

  if every it in permits { leaves_out(it, lost) == it.counted_period().has(lost.hour) } {
    opening_never_helps(lost.rack, open, opened_unasked(lost, permits))
  }
}
