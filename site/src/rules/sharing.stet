// Breakers that two crews rely on at once. That's allowed, but each has to know of the other.
import ./booking { Period }
import ./permit { Permit }
import ./plant { Breaker }
import ./register { Register }
import ./schedule { Schedule }

// Another approved permit, with just the breakers that it shares.
pub data Sharing { key number: Int, period: Period, breakers: List<Breaker> }

spec fn is_shared(breaker: Breaker, one: Permit, other: Permit) -> Bool {
  one.number != other.number and not one.is_closed() and not other.is_closed() and any hour: Int {
    one.plan.booking.opens(breaker, hour) and other.plan.booking.opens(breaker, hour)
  }
}

spec fn Sharing.is_about(self, other: Permit) -> Bool {
  @number == other.number and @period == other.plan.booking.period
}

spec fn warns_of(other: Permit, breaker: Breaker, warnings: [Sharing]) -> Bool {
  any it in warnings { it.is_about(other) and it.breakers.has(breaker) }
}

pub fn sharings_of(shown: Permit, approved: Schedule) -> List<Sharing> {
  // Every breaker that another approved permit has open in the same hour is warned of, until one of
  // the two is closed.
  claim every other in approved.permits {
    every breaker: Breaker {
      if is_shared(breaker, shown, other) { warns_of(other, breaker, result) }
    }
  }

  // No other permit or breaker is.
  claim every it in result {
    not it.breakers.is_empty() and any other in approved.permits {
      it.is_about(other) and every breaker in it.breakers { is_shared(breaker, shown, other) }
    }
  }

  if shown.is_closed() { return [] }

  own = shown.plan.booking
  var found = List<Sharing>()
  for other in approved.permits {
    theirs = other.plan.booking
    if other.number == shown.number or other.is_closed() { continue }
    if not theirs.period.overlaps(own.period) { continue }
    breakers = own.breakers.filter(it => theirs.breakers.has(it))
    if not breakers.is_empty() {
      found.push(Sharing { number: other.number, period: theirs.period, breakers })
    }
  }

  found
}

// A crew that closed a breaker could make live what another is working on. Wherever two approved
// permits allow that, each warns of the other.
pub proof fn neither_crew_is_left_unwarned(
  book: Register,
  closing: Permit,
  working: Permit,
  breaker: Breaker,
  hour: Int,
) {
  require book.approved.permits.has(closing) and book.approved.permits.has(working)
  require closing != working and not closing.is_closed() and not working.is_closed()
  require closing.plan.booking.opens(breaker, hour) and working.plan.booking.opens(breaker, hour)
  claim if sharings_of(closing, book.approved) returns shown { warns_of(working, breaker, shown) }
  claim if sharings_of(working, book.approved) returns shown { warns_of(closing, breaker, shown) }
}
