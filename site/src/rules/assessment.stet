// A permit laid over the approved work in its hours. The views draw from this.
import ./booking { Booking, Period, open_at }
import ./exposure { Exposure, exposures_of, lists_exposures }
import ./findings { Finding, findings_by_hour }
import ./isolation
import ./permit { Permit }
import ./plant { Breaker, Equipment, Rack }
import ./schedule { Schedule, bookings_of }
import ./supply { Loss }

pub data Assessment {
  own: Booking,
  overlapping: List<Permit>,
  live_path: List<Equipment>?,
  exposures: List<Exposure>,
  hourly: List<Finding>,
}

pub fn Assessment.new(judged: Permit, approved: Schedule) -> Assessment {
  // The exposures count every other approved permit that shares an hour with this one, and no more.
  claim result.overlapping == approved.permits.filter(other => {
    other.number != judged.number and other.plan.booking.period.overlaps(judged.plan.booking.period)
  })

  claim lists_exposures(result.exposures, judged.plan.booking, bookings_of(result.overlapping))

  own = judged.plan.booking
  overlapping = approved.permits.filter(
    it => it.number != judged.number and it.plan.booking.period.overlaps(own.period)
  )
  others = overlapping.map(it => it.plan.booking)
  Assessment {
    own,
    overlapping,
    live_path: if judged.plan.equipment is some(it) {
      isolation.live_path(it, own.breakers)
    } else {
      none
    },
    exposures: exposures_of(own, others),
    hourly: findings_by_hour(own, others),
  }
}

pub fn Assessment.open_in(self, hour: Int) -> List<Breaker> {
  open_at(hour, @own, @overlapping.map(it => it.plan.booking))
}

pub fn Assessment.live_breakers(self) -> List<Breaker> {
  isolation.breakers_along(@live_path else [])
}

pub fn Assessment.loss_in(self, hour: Int, rack: Rack) -> Loss {
  @exposures.first_where(it => it.hour == hour and it.rack == rack)?.loss else :nothing
}

// The earliest of the exposures that have the worst kind of loss.
pub fn Assessment.worst(self) -> Exposure? { @exposures.min_by(it => (-Int(it.loss), it.hour)) }
