// A permit laid over the approved work in its hours. The views draw from this.
import ./booking { Booking, Period, open_at }
import ./exposure {
  Exposure, exposures_of, lists_exposures, loss_at, of_customer, only_overlaps_matter,
}
import ./findings {
  Finding, findings_by_hour, is_shown, loses_power, shows_losses, stretches_for, totals_of,
}
import ./isolation { is_isolated }
import ./paths { is_path }
import ./permit { Permit }
import ./plant { Breaker, Customer, Equipment, Rack, sources }
import ./register { Register }
import ./schedule { Schedule, bookings_of }
import ./supply { Loss }

pub data Assessment {
  own: Booking,
  overlapping: List<Permit>,
  live_path: List<Equipment>?,
  exposures: List<Exposure>,
  hourly: List<Finding>,
}

pub fn Assessment.new(judged: Permit, approved: Schedule) -> Assessment {
  // The exposures count every other approved permit that shares an hour with this one, and no more.
  claim result.overlapping == approved.permits.filter(other => {
    other.number != judged.number and other.counted_period().overlaps(judged.counted_period())
  })

  claim lists_exposures(result.exposures, judged.counted_booking(), bookings_of(result.overlapping))

  // They're the same as the register finds, which counts all of the approved work.
  claim if approved.has_no_namesake_of(judged) {
    lists_exposures(result.exposures, judged.counted_booking(), bookings_of(approved.permits))
  }

  claim shows_losses(result.hourly, judged.counted_booking(), bookings_of(result.overlapping))
  claim identical(result.own, judged.counted_booking())

  // Equipment is called isolated just when the permit's own breakers leave it no live path.
  claim match judged.plan.equipment {
    some(it) => (result.live_path is none) == is_isolated(it, judged.plan.booking.breakers)
    none => result.live_path is none
  }

  claim if judged.plan.equipment is some(it) and result.live_path is some(path) {
    is_path(path, sources, it, judged.plan.booking.breakers, :either_way)
  }

  own = judged.counted_booking()
  overlapping = approved.permits.filter(
    it => it.number != judged.number and it.counted_period().overlaps(own.period)
  )
  others = overlapping.map(it => it.counted_booking())
  proof if approved.has_no_namesake_of(judged) {
    only_overlaps_matter(own, others, bookings_of(approved.permits))
  }

  Assessment {
    own,
    overlapping,
    live_path: if judged.plan.equipment is some(it) {
      isolation.live_path(it, own.breakers)
    } else {
      none
    },
    exposures: exposures_of(own, others),
    hourly: findings_by_hour(own, others),
  }
}

pub fn Assessment.open_in(self, hour: Int) -> List<Breaker> {
  open_at(hour, @own, @overlapping.map(it => it.counted_booking()))
}

pub fn Assessment.live_breakers(self) -> List<Breaker> {
  isolation.breakers_along(@live_path else [])
}

pub fn Assessment.loss_in(self, hour: Int, rack: Rack) -> Loss {
  @exposures.first_where(it => it.hour == hour and it.rack == rack)?.loss else :nothing
}

// The earliest of the exposures that have the worst kind of loss.
pub fn Assessment.worst(self) -> Exposure? {
  claim (result is none) == @exposures.is_empty()
  claim if result is some(worst) {
    @exposures.has(worst)
      and every it in @exposures { it.loss == worst.loss or not worst.loss.is_within(it.loss) }
  }

  @exposures.min_by(it => (-Int(it.loss), it.hour))
}

// How many racks will lose their power during a request's hours, if it's approved.
pub fn count_outages(book: Register, number: Int) -> Int {
  claim result >= 0
  claim if result == 0 and book.requests.get(number) is some(request) {
    every hour in request.plan.booking.period.start..request.plan.booking.period.end() {
      every rack: Rack {
        loss_at(hour, rack, request.plan.booking, bookings_of(book.approved.permits)) != :power
      }
    }
  }

  request = book.requests.get(number) else return 0
  prove identical(request.counted_booking(), request.plan.booking)
  assessed = Assessment(request, book.approved)
  prove lists_exposures(
    assessed.exposures,
    request.plan.booking,
    bookings_of(book.approved.permits),
  )
  prove every it in assessed.exposures {
    it.loss != :power or loses_power(it.rack, assessed.hourly)
  }

  count = totals_of(assessed.hourly).racks_without_power
  prove every rack: Rack { count > 0 or not loses_power(rack, assessed.hourly) }
  prove every it in assessed.exposures { count > 0 or it.loss != :power }
  proof if count == 0 {
    no_outage_is_unlisted(
      assessed.exposures,
      request.plan.booking,
      bookings_of(book.approved.permits),
    )
  }

  count
}

proof fn no_outage_is_unlisted(listed: [Exposure], own: Booking, others: [Booking]) {
  require lists_exposures(listed, own, others)
  require every it in listed { it.loss != :power }
  claim every hour in own.period.start..own.period.end() {
    every rack: Rack { loss_at(hour, rack, own, others) != :power }
  }
}

// Whichever permit the page shows, no approved work is left out of its exposures.
pub proof fn page_agrees_with_register(book: Register, shown: Permit) {
  require book.permits() returns _ and book.permits().has(shown)
  claim if Assessment(shown, book.approved) returns assessed {
    lists_exposures(assessed.exposures, shown.counted_booking(), bookings_of(book.approved.permits))
  }

  // The page leaves out an approved permit by its number, which no other permit has.
  prove book.approved.has_no_namesake_of(shown)
}

// Nobody signs for a loss that their section doesn't show, or is shown one that they don't sign
// for.
pub proof fn customers_read_what_they_sign(
  judged: Permit,
  approved: Schedule,
  customer: Customer,
  exposed: Exposure,
) {
  claim if Assessment(judged, approved) returns assessed
      and stretches_for(customer, assessed.hourly) returns rows {
    is_shown(exposed, customer, rows) == of_customer(assessed.exposures, customer).has(exposed)
  }
}

// The number in the question before an approval leaves out no rack that will lose its power.
pub proof fn every_outage_is_counted(judged: Permit, approved: Schedule) {
  claim if Assessment(judged, approved) returns assessed
      and totals_of(assessed.hourly) returns totals {
    totals.racks_without_power == Rack.all.count(rack => has_outage(rack, assessed.exposures))
  }

  if Assessment(judged, approved) returns assessed {
    count_same(
      Rack.all,
      rack => loses_power(rack, assessed.hourly),
      rack => has_outage(rack, assessed.exposures),
    )
  }
}

spec fn has_outage(rack: Rack, exposures: [Exposure]) -> Bool {
  any it in exposures { it.rack == rack and it.loss == :power }
}
