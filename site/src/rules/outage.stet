// What the engineer has to be told before a closing is undone, in the hour `now`.
import ./exposure { exposures_of, loss_at }
import ./locks { loss_now, supply_before_and_after, under_lock }
import ./permit { Permit }
import ./plant { Rack }
import ./schedule { Schedule, bookings_of }
import ./supply { loss_with }

// The rack would have no power in one of the booked hours that aren't over, or would lose it as the
// locks go back on. That adds a rack only beside overdue work, or if the clock has been put back.
pub spec fn would_be_dark(rack: Rack, closed: Permit, approved: Schedule, now: Int) -> Bool {
  own = closed.plan.booking
  is_booked_dark = any hour in max(now, own.period.start)..own.period.end() {
    loss_at(hour, rack, own, bookings_of(approved.permits)) == :power
  }

  is_booked_dark
    or (closed.stage is :handed_back(_, _, _)
      and loss_now(rack, approved) != :power
      and loss_with(rack, under_lock(approved) + own.breakers) == :power)
}

pub fn dark_racks(closed: Permit, approved: Schedule, now: Int) -> List<Rack> {
  claim every rack: Rack {
    result.has(rack) == would_be_dark(rack, closed, approved, now)
  }

  own = closed.plan.booking
  exposures = exposures_of(own, approved.bookings())
  (before, after) = supply_before_and_after(own.breakers, approved)
  Rack.all.filter(rack => {
    exposures.any(it => it.rack == rack and it.loss == :power and it.hour >= now)
      or (closed.stage is :handed_back(_, _, _)
        and before.loss(rack) != :power
        and after.loss(rack) == :power)
  })
}

// The numbers of the other approved permits that count in the booked hours that aren't over.
pub fn other_work(closed: Permit, approved: Schedule, now: Int) -> List<Int> {
  claim every number: Int {
    result.has(number)
      == (number != closed.number and any it in approved.permits {
        it.number == number and any hour: Int {
          hour >= now and closed.plan.booking.period.has(hour) and it.counted_period().has(hour)
        }
      })
  }

  booked = closed.plan.booking.period
  approved.permits
    .filter(it => {
      first = max(now, max(booked.start, it.counted_period().start))
      it.number != closed.number and booked.has(first) and it.counted_period().has(first)
    })
    .map(it => it.number)
}
