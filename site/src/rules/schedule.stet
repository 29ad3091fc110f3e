// The approved permits, in the order in which they were approved.
import ./booking { Booking, is_less_work, open_at }
import ./exposure { less_work_loses_no_more, loss_at }
import ./permit { Permit, Stage, Step }
import ./plant { Breaker, Rack }
import ./supply { Loss, loss_with, opening_never_helps }

// Each permit is isolated, and its customers accepted it together with all the earlier ones.
pub type Schedule { pub readonly permits: List<Permit> }
  claim every i in 0..@permits.size {
    @permits[i].stage.was_approved() and @permits[i].is_complete(bookings_of(@permits[..i]))
  }

pub spec fn bookings_of(permits: [Permit]) -> [Booking] { permits.map(it => it.counted_booking()) }

pub fn Schedule.new() -> Schedule { Schedule { permits: [] } }

pub spec fn Schedule.stands_as(self, before: [Permit]) -> Bool {
  @permits.size == before.size and every i in 0..before.size { @permits[i].stands_as(before[i]) }
}

// If an approved permit has this one's number, it's for the same work.
pub spec fn Schedule.has_no_namesake_of(self, judged: Permit) -> Bool {
  every it in @permits {
    it.number != judged.number or it.counted_booking() == judged.counted_booking()
  }
}

pub spec fn could_be_approved(permits: [Permit]) -> Bool {
  every i in 0..permits.size {
    permits[i].stage.was_approved() and permits[i].is_complete(bookings_of(permits[..i]))
  }
}

// Returns none unless each permit could have been approved in its turn.
pub fn Schedule.of(permits: [Permit]) -> Schedule? {
  claim if result is some(loaded) { loaded.stands_as(permits) }
  claim if could_be_approved(permits) { result is not none }

  var loaded = Schedule()
  for saved in permits {
    if not saved.stage.was_approved() or saved.plan.danger() is not none { return none }

    earlier = loaded.bookings()
    var approved = saved
    approved.signatures.clear_outgrown(saved.plan.booking, earlier)

    // A permit that could have been approved in its turn has had nothing cleared.
    prove identical(saved, permits[loaded.permits.size])
    prove earlier == bookings_of(permits[..loaded.permits.size])
    prove if could_be_approved(permits) { saved.is_complete(earlier) }
    prove if saved.is_complete(earlier) {
      saved.signatures.are_current(saved.plan.booking, earlier)
    }

    prove if saved.is_complete(earlier) { approved.is_complete(earlier) }
    if not approved.signatures.missing(saved.plan.booking, earlier).is_empty() { return none }
    loaded.add(approved)
  }

  loaded
}

pub fn Schedule.bookings(self) -> List<Booking> {
  claim result == bookings_of(@permits)

  @permits.map(it => it.counted_booking())
}

pub fn Schedule.add(edit self, approved: Permit) {
  proved require approved.stage.was_approved() and approved.is_complete(bookings_of(@permits))
  claim identical(@permits, old @permits + [approved])

  @permits.push(approved)
}

// Moves a permit on to a later stage.
pub fn Schedule.advance(edit self, position: Size, stage: Stage, step: Step) {
  proved require position < @permits.size and stage.was_approved()
  proved require not @permits[position].is_closed()
  claim @differs_only_in(position, stage, step, old self)
  claim is_less_work(bookings_of(@permits), bookings_of(old @permits))

  spec before = @permits
  @permits[position].take_step(stage, step)

  // A later stage can only cut the permit's hours short, so every permit is still covered.
  prove every i in 0..@permits.size { @permits[i].is_complete(bookings_of(@permits[..i])) } by {
    less_work_is_covered(before[i], bookings_of(@permits[..i]), bookings_of(before[..i]))
  }
}

// One permit has taken this step to this stage, and nothing else has changed.
pub spec fn Schedule.differs_only_in(self, position: Int, stage: Stage, step: Step, before: Schedule) -> Bool {
  @permits.size == before.permits.size and every i, was in before.permits {
    if i == position { @permits[i].follows(was, stage, step) } else { identical(@permits[i], was) }
  }
}

pub fn Schedule.remove(edit self, position: Size) -> Permit {
  require position < @permits.size
  claim identical(@permits, (old @permits)[..position] + (old @permits)[position + 1..])
  claim identical(result, (old @permits)[position])

  spec before = @permits
  removed = @permits.remove(position)
  prove every i in 0..@permits.size { @permits[i].is_complete(bookings_of(@permits[..i])) } by {
    spec was = if i < position { i } else { i + 1 }
    less_work_is_covered(@permits[i], bookings_of(@permits[..i]), bookings_of(before[..was]))
  }

  removed
}

proof fn less_work_is_covered(approved: Permit, less: [Booking], more: [Booking]) {
  require approved.is_complete(more)
  require is_less_work(less, more)
  claim approved.is_complete(less)

  less_work_loses_no_more(approved.plan.booking, less, more)
}

pub spec fn Schedule.has_accepted(self, hour: Int, rack: Rack, loss: Loss) -> Bool {
  any it in @permits {
    it.counted_period().has(hour) and it.signatures.accept(hour, rack, loss)
  }
}

// The harm that must never happen is a loss that the customer wasn't asked about. In any hour of
// approved work, whichever of the approved breakers the crews have open, a rack loses no more than
// its customer accepted for that hour on some approved permit that still counts in it.
pub proof fn no_customer_is_surprised(schedule: Schedule, hour: Int, rack: Rack, open: [Breaker]) {
  require any it in schedule.permits { it.counted_period().has(hour) }
  require every breaker in open {
    any it in schedule.permits { it.counted_booking().opens(breaker, hour) }
  }

  claim schedule.has_accepted(hour, rack, loss_with(rack, open))

  // The last permit that was approved for this hour was judged with all the rest.
  if schedule.permits.find_last_where(it => it.counted_period().has(hour)) is some(last) {
    own = schedule.permits[last].plan.booking
    earlier = bookings_of(schedule.permits[..last])
    opening_never_helps(rack, open, open_at(hour, own, earlier))
    prove schedule.permits[last].signatures.accept(hour, rack, loss_at(hour, rack, own, earlier))
  }
}
