// The approved permits, in the order in which they were approved.
import ./booking { Booking, is_less_work }
import ./consent {
  approving_keeps_consent, have_consent, less_work_keeps_consent, some_permit_accepts,
  unasked_losses,
}
import ./exposure { Exposure }
import ./permit { Permit, Stage, Step }
import ./plant { Breaker, Rack }
import ./supply { Loss, loss_with }

// Each permit is isolated, and whatever any of them cause together was accepted on one of those.
pub type Schedule { pub readonly permits: List<Permit> }
  claim every it in @permits { it.stage.was_approved() and it.plan.is_safe() }
  claim have_consent(@permits)

pub spec fn bookings_of(permits: [Permit]) -> [Booking] { permits.map(it => it.counted_booking()) }

pub fn Schedule.new() -> Schedule { Schedule { permits: [] } }

pub spec fn Schedule.stands_as(self, before: [Permit]) -> Bool {
  @permits.size == before.size and every i in 0..before.size { @permits[i].stands_as(before[i]) }
}

// If an approved permit has this one's number, it's for the same work.
pub spec fn Schedule.has_no_namesake_of(self, judged: Permit) -> Bool {
  every it in @permits {
    it.number != judged.number or it.counted_booking() == judged.counted_booking()
  }
}

pub spec fn could_be_approved(permits: [Permit]) -> Bool {
  (every it in permits { it.stage.was_approved() and it.plan.is_safe() }) and have_consent(permits)
}

pub fn Schedule.of(permits: [Permit]) -> Schedule? {
  claim if result is some(loaded) { identical(loaded.permits, permits) }
  claim (result is not none) == could_be_approved(permits)

  if not permits.all(it => it.stage.was_approved() and it.plan.danger() is none) { return none }
  if not unasked_losses(permits).is_empty() { return none }
  Schedule { permits }
}

pub fn Schedule.bookings(self) -> List<Booking> {
  claim result == bookings_of(@permits)

  @permits.map(it => it.counted_booking())
}

pub fn Schedule.add(edit self, approved: Permit) {
  proved require approved.stage.was_approved() and approved.is_complete(bookings_of(@permits))
  claim identical(@permits, old @permits + [approved])

  @permits.push(approved)
  proof approving_keeps_consent(old self, approved, @permits)
}

// Moves a permit on to a later stage.
pub fn Schedule.advance(edit self, position: Size, stage: Stage, step: Step) {
  proved require position < @permits.size and stage.was_approved()
  proved require not @permits[position].is_closed()
  claim @differs_only_in(position, stage, step, old self)
  claim is_less_work(bookings_of(@permits), bookings_of(old @permits))

  @permits[position].take_step(stage, step)

  // A later stage can only cut the permit's hours short.
  proof less_work_keeps_consent(@permits, old @permits)
}

// One permit has taken this step to this stage, and nothing else has changed.
pub spec fn Schedule.differs_only_in(
  self,
  position: Int,
  stage: Stage,
  step: Step,
  before: Schedule,
) -> Bool {
  @permits.size == before.permits.size and every i, was in before.permits {
    if i == position { @permits[i].follows(was, stage, step) } else { identical(@permits[i], was) }
  }
}

// The permits as they would be if the one at this position went back to an open stage. Its hours
// grow again, so they may not make a Schedule.
pub fn Schedule.with_undone(self, position: Size, stage: Stage, step: Step) -> List<Permit> {
  require position < @permits.size
  claim result.size == @permits.size and every i, was in @permits {
    if i == position {
      result[i].follows(was, stage, step)
    } else {
      result[i].has_forgotten(@permits[position].number, was)
    }
  }

  var undone = @permits
  for i, edit it in undone {
    if i == position {
      it.take_step(stage, step)
    } else {
      it.forget_lock_of(@permits[position].number)
    }
  }

  undone
}

pub fn Schedule.remove(edit self, position: Size) -> Permit {
  require position < @permits.size
  claim identical(@permits, (old @permits)[..position] + (old @permits)[position + 1..])
  claim identical(result, (old @permits)[position])

  removed = @permits.remove(position)
  proof less_work_keeps_consent(@permits, old @permits)
  removed
}

pub spec fn Schedule.has_accepted(self, hour: Int, rack: Rack, loss: Loss) -> Bool {
  any it in @permits {
    it.counted_period().has(hour) and it.signatures.accept(hour, rack, loss)
  }
}

// The harm that must never happen is a loss that the customer wasn't asked about. In any hour of
// approved work, whichever of the approved breakers the crews have open, a rack loses no more than
// its customer accepted for that hour on some approved permit that still counts in it.
pub proof fn no_customer_is_surprised(schedule: Schedule, hour: Int, rack: Rack, open: [Breaker]) {
  require any it in schedule.permits { it.counted_period().has(hour) }
  require every breaker in open {
    any it in schedule.permits { it.counted_booking().opens(breaker, hour) }
  }

  claim schedule.has_accepted(hour, rack, loss_with(rack, open))

  some_permit_accepts(Exposure { hour, rack, loss: loss_with(rack, open) }, schedule.permits, open)
}
