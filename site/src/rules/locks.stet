// The locks that are on the breakers now, whatever the bookings say.
import ./booking { open_at }
import ./exposure { loss_at }
import ./permit { Permit }
import ./plant { Breaker, Rack }
import ./schedule { Schedule, bookings_of, no_customer_is_surprised }
import ./supply { Loss, RackLoss, Supply, loss_with, opening_never_helps, same_breakers_same_loss }

pub spec fn is_locked(breaker: Breaker, approved: Schedule) -> Bool {
  any it in approved.permits {
    it.stage is :started(_, _, _) and it.plan.booking.breakers.has(breaker)
  }
}

pub spec fn is_held(breaker: Breaker, number: Int, approved: Schedule) -> Bool {
  any it in approved.permits {
    it.number == number and it.stage is :started(_, _, _) and it.plan.booking.breakers.has(breaker)
  }
}

pub fn locked_breakers(approved: Schedule) -> List<Breaker> {
  claim every breaker: Breaker { result.has(breaker) == is_locked(breaker, approved) }

  Breaker.all.filter(breaker => approved.permits.any(it => it.has_lock_on(breaker)))
}

// The numbers of the permits that have a lock on any of these breakers.
pub fn holders_of(breakers: [Breaker], approved: Schedule) -> List<Int> {
  claim every number: Int {
    result.has(number) == any breaker in breakers { is_held(breaker, number, approved) }
  }

  approved.permits
    .filter(it => breakers.any(breaker => it.has_lock_on(breaker)))
    .map(it => it.number)
}

// A breaker, and the numbers of some permits that have a lock on it.
pub data Locks { key breaker: Breaker, holders: List<Int> }

// Each of these breakers, with all the locks that are on it.
pub fn locks_on(breakers: [Breaker], approved: Schedule) -> List<Locks> {
  claim result.map(it => it.breaker) == breakers
  claim every it in result {
    every number: Int {
      it.holders.has(number) == is_held(it.breaker, number, approved)
    }
  }

  claim every it in result { it.holders.is_empty() == not is_locked(it.breaker, approved) }

  breakers.map(breaker => Locks { breaker, holders: holders_of([breaker], approved) })
}

// The permit numbered `later` found the other's lock on as it put on its own.
pub spec fn has_joined(later: Int, earlier: Int, approved: Schedule) -> Bool {
  any it in approved.permits { it.number == later and it.joined().has(earlier) }
}

// Each of a started permit's breakers, with the locks that it found there and that are still on.
// A later crew's are left out, or each of two crews could be told that the other had opened it.
pub fn earlier_locks(started: Permit, approved: Schedule) -> List<Locks> {
  claim result.map(it => it.breaker) == started.plan.booking.breakers
  claim every it in result {
    every number: Int {
      it.holders.has(number)
        == (has_joined(started.number, number, approved) and is_held(it.breaker, number, approved))
    }
  }

  // `started` may come from a tab that has fallen behind.
  joined = approved.permits.filter(it => it.number == started.number).flat_map(it => it.joined())
  prove every number: Int {
    joined.has(number) == has_joined(started.number, number, approved)
  }

  started.plan.booking.breakers.map(breaker => Locks {
    breaker,
    holders: holders_of([breaker], approved).filter(it => joined.has(it)),
  })
}

pub fn overdue_permits(approved: Schedule, now: Int) -> List<Permit> {
  claim result == approved.permits.filter(it => {
    it.stage is :started(_, _, _) and now >= it.plan.booking.period.end()
  })

  approved.permits.filter(it => it.is_overdue(now))
}

pub spec fn under_lock(approved: Schedule) -> [Breaker] {
  Breaker.all.filter(it => is_locked(it, approved))
}

pub spec fn loss_now(rack: Rack, approved: Schedule) -> Loss {
  loss_with(rack, under_lock(approved))
}

// The supply under the locks that are on, and then with these breakers locked too.
pub fn supply_before_and_after(locking: [Breaker], approved: Schedule) -> (Supply, Supply) {
  claim every rack: Rack { result.0.loss(rack) == loss_now(rack, approved) }
  claim every rack: Rack {
    result.1.loss(rack) == loss_with(rack, under_lock(approved) + locking)
  }

  locked = locked_breakers(approved)
  proof same_breakers_same_loss(locked, under_lock(approved))
  proof same_breakers_same_loss(locked + locking, under_lock(approved) + locking)
  (Supply(locked), Supply(locked + locking))
}

// Putting this permit's locks on, by a start or an undoing, would worsen the rack's loss to more
// than the permit's exposures show.
pub spec fn would_surprise(rack: Rack, locking: Permit, approved: Schedule, now: Int) -> Bool {
  after = loss_with(rack, under_lock(approved) + locking.plan.booking.breakers)
  shown = loss_at(now, rack, locking.plan.booking, bookings_of(approved.permits))
  after != loss_now(rack, approved) and not after.is_within(shown)
}

fn surprises_of(locking: Permit, approved: Schedule, now: Int) -> List<RackLoss> {
  claim every rack: Rack {
    (any it in result { it.rack == rack }) == would_surprise(rack, locking, approved, now)
  }

  claim every it in result {
    it.loss == loss_with(it.rack, under_lock(approved) + locking.plan.booking.breakers)
  }

  own = locking.plan.booking
  (before, after) = supply_before_and_after(own.breakers, approved)
  shown = Supply(open_at(now, own, approved.bookings()))
  Rack.all
    .map(rack => RackLoss { rack, loss: after.loss(rack) })
    .filter(it => it.loss != before.loss(it.rack) and not it.loss.is_within(shown.loss(it.rack)))
}

// Why a permit's locks can't go on: what racks would lose, and the numbers of the overdue permits.
pub data Worsening { racks: List<RackLoss>, overdue: List<Int> }

pub fn worsening_by(locking: Permit, approved: Schedule, now: Int) -> Worsening? {
  claim (result is none) == every rack: Rack { not would_surprise(rack, locking, approved, now) }

  racks = surprises_of(locking, approved, now)
  if racks.is_empty() { return none }
  prove would_surprise(racks[0].rack, locking, approved, now)
  Worsening { racks, overdue: overdue_permits(approved, now).map(it => it.number) }
}

// What a permit's exposures show for an hour was accepted on some permit that counts in it.
// `booked` is the approved work with all of this permit's hours.
pub proof fn locking_surprises_nobody(
  locking: Permit,
  before: Schedule,
  after: Schedule,
  booked: Schedule,
  now: Int,
) {
  require every breaker in open_at(now, locking.plan.booking, bookings_of(before.permits)) {
    any it in booked.permits { it.counted_booking().opens(breaker, now) }
  }

  require every breaker: Breaker {
    is_locked(breaker, after)
      == (is_locked(breaker, before) or locking.plan.booking.breakers.has(breaker))
  }

  require every rack: Rack { not would_surprise(rack, locking, before, now) }

  claim every rack: Rack {
    loss_now(rack, after) == loss_with(rack, under_lock(before) + locking.plan.booking.breakers)
  } by {
    same_breakers_same_loss(under_lock(after), under_lock(before) + locking.plan.booking.breakers)
  }

  claim every rack: Rack {
    loss_now(rack, after) == loss_now(rack, before)
      or booked.has_accepted(now, rack, loss_now(rack, after))
  } by {
    own = locking.plan.booking
    shown = open_at(now, own, bookings_of(before.permits))
    same_breakers_same_loss(under_lock(after), under_lock(before) + own.breakers)
    if any it in booked.permits { it.counted_period().has(now) } {
      no_customer_is_surprised(booked, now, rack, shown)
      prove booked.has_accepted(now, rack, loss_at(now, rack, own, bookings_of(before.permits)))
    } else {
      // With the clock put back to an hour that has no work, nothing may get worse.
      opening_never_helps(rack, shown, under_lock(before))
      opening_never_helps(rack, under_lock(before), under_lock(after))
      prove loss_at(now, rack, own, bookings_of(before.permits)).is_within(loss_now(rack, before))
    }
  }
}

pub proof fn same_locks_same_loss(before: Schedule, after: Schedule) {
  require every breaker: Breaker { is_locked(breaker, after) == is_locked(breaker, before) }
  claim every rack: Rack { loss_now(rack, after) == loss_now(rack, before) }

  same_breakers_same_loss(under_lock(after), under_lock(before))
}
