// Starting an approved permit, and the two ways of closing it.
part of register

// The permit with this number is approved, unstarted and in its hours, and the step has a name.
spec fn is_due(it: Permit, number: Int, signoff: Signoff) -> Bool {
  it.number == number
    and it.stage is :approved(_)
    and it.plan.booking.period.has(signoff.hour())
    and not is_blank(signoff.name)
}

// Puts a permit's lock on each of its breakers.
pub fn Register.start(edit self, number: Int, signoff: Signoff) {
  claim succeeds == any it in old @approved.permits {
    is_due(it, number, signoff)
      and every rack: Rack { not would_surprise(rack, it, old @approved, signoff.hour()) }
  }

  claim if fails { identical(self, old self) }
  claim identical(@requests, old @requests) and @next_number == old @next_number
  claim if succeeds {
    any i, was in old @approved.permits {
      was.number == number
        and @approved.permits[i].stage is :started(engineer, start, joined)
        and joined == holders_of(was.plan.booking.breakers, old @approved)
        and was.stage == :approved(engineer)
        and start == signoff
        and @approved.differs_only_in(
          i,
          @approved.permits[i].stage,
          Step { act: :start, signoff },
          old @approved,
        )
    }
  }

  // Whatever is locked already, no rack is left worse off than its customer accepted for this hour.
  claim if succeeds {
    every rack: Rack {
      after = loss_now(rack, @approved)
      after == loss_now(rack, old @approved)
        or (old @approved).has_accepted(signoff.hour(), rack, after)
    }
  }

  (position, engineer) = @due(number, signoff)
  starting = @approved.permits[position]
  if worsening_by(starting, @approved, signoff.hour()) is some(it) { fail Refusal.would_worsen(it) }

  joined = holders_of(starting.plan.booking.breakers, @approved)
  @approved.advance(position, :started(engineer, signoff, joined), Step { act: :start, signoff })
  proof locking_surprises_nobody(
    (old @approved).permits[position],
    old @approved,
    @approved,
    old @approved,
    signoff.hour(),
  )
}

// Closes a permit that holds locks, and so takes them off. The clock doesn't matter.
pub fn Register.hand_back(edit self, number: Int, signoff: Signoff) {
  claim succeeds == any it in old @approved.permits {
    it.number == number and it.holds_locks() and not is_blank(signoff.name)
  }

  claim if fails { identical(self, old self) }
  claim identical(@requests, old @requests) and @next_number == old @next_number
  claim if succeeds {
    any i, was in old @approved.permits {
      was.number == number
        and was.stage is :started(engineer, start, _)
        and @approved.differs_only_in(
          i,
          :handed_back(engineer, start, signoff),
          Step { act: :hand_back, signoff },
          old @approved,
        )
    }
  }

  // Every other crew keeps its locks.
  claim every it in old @approved.permits {
    if it.number != number { @approved.permits.has(it) }
  }

  position = @position_of(number)
  :started(engineer, start, _) = @approved.permits[position].stage else fail Refusal.moved_on
  if is_blank(signoff.name) { fail Refusal.unnamed }
  @approved.advance(position, :handed_back(engineer, start, signoff), Step {
    act: :hand_back,
    signoff,
  })

  prove every _, it in @requests { it.is_sound_request(bookings_of(@approved.permits)) } by {
    less_work_keeps_it_sound(it, bookings_of(@approved.permits), bookings_of(old @approved.permits))
  }
}

// Closes a permit whose crew opened nothing.
pub fn Register.close_unused(edit self, number: Int, signoff: Signoff) {
  claim succeeds == any it in old @approved.permits { is_due(it, number, signoff) }
  claim if fails { identical(self, old self) }
  claim identical(@requests, old @requests) and @next_number == old @next_number
  claim if succeeds {
    any i, was in old @approved.permits {
      was.number == number
        and was.stage is :approved(engineer)
        and @approved.differs_only_in(
          i,
          :unused(engineer, signoff),
          Step { act: :close_unused, signoff },
          old @approved,
        )
    }
  }

  (position, engineer) = @due(number, signoff)
  @approved.advance(position, :unused(engineer, signoff), Step { act: :close_unused, signoff })
  prove every _, it in @requests { it.is_sound_request(bookings_of(@approved.permits)) } by {
    less_work_keeps_it_sound(it, bookings_of(@approved.permits), bookings_of(old @approved.permits))
  }
}

// The position of an unstarted permit that's in its hours, and who approved it.
fn Register.due(self, number: Int, signoff: Signoff) -> (Size, Text) {
  position = @position_of(number)
  named = @approved.permits[position]
  :approved(engineer) = named.stage else fail Refusal.moved_on
  if is_blank(signoff.name) { fail Refusal.unnamed }
  if signoff.hour() < named.plan.booking.period.start { fail Refusal.not_yet_begun }
  if named.plan.booking.period.end() <= signoff.hour() { fail Refusal.already_ended }
  (position, engineer)
}
