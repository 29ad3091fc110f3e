// Taking back the closing of a permit. The function comes first, and then what its claims mean.
part of register

// Takes a closed permit back to the stage that it was closed from, and judges all requests again.
// `named` has the racks that the engineer was told would have no power.
pub fn Register.undo_closing(edit self, number: Int, signoff: Signoff, named: [Rack]) {
  claim succeeds == can_be_undone(number, signoff, named, old @approved)
  claim if fails { identical(self, old self) } else { @next_number == old @next_number }
  claim if succeeds { is_undone(number, signoff, old @approved, @approved) }
  claim if succeeds {
    cuts_power_only_to(named, number, signoff.hour(), old @approved, @approved)
  }

  claim if succeeds {
    every other: Int {
      is_judged(@requests.get(other), (old @requests).get(other), @approved)
    }
  }

  // Whatever is locked already, no rack is left worse off than its customer accepted for this hour.
  claim if succeeds {
    every rack: Rack {
      after = loss_now(rack, @approved)
      after == loss_now(rack, old @approved) or @approved.has_accepted(signoff.hour(), rack, after)
    }
  }

  (position, now) = (@position_of(number), signoff.hour())
  closed = @approved.permits[position]
  stage = stage_before_closing(closed, @approved) else fail Refusal.moved_on
  if is_blank(signoff.name) { fail Refusal.unnamed }
  if closed.plan.booking.period.end() <= now { fail Refusal.already_ended }

  // Other work may have been approved in the hours that the closing freed.
  undone = @approved.with_undone(position, stage, Step { act: :undo, signoff })
  if clash_in(undone) is some(clash) { fail Refusal.would_clash(clash) }

  // Its breakers may have been closed, so opening them again is judged as a start is.
  if closed.is_handed_back() and worsening_by(closed, @approved, now) is some(worsening) {
    fail Refusal.cannot_relock(worsening)
  }

  // This comes last, as it's the one refusal that asking again gets past.
  unnamed = dark_racks(closed, @approved, now).filter(it => not named.has(it))
  if not unnamed.is_empty() { fail Refusal.outage_grew(unnamed) }

  @approved = Schedule.of(undone) else panic("the permits don't clash")
  proof if stage is :started(_, _, _) {
    locking_surprises_nobody(
      (old @approved).permits[position],
      old @approved,
      @approved,
      @approved,
      now,
    )
  } else {
    same_locks_same_loss(old @approved, @approved)
  }

  judge_all(edit @requests, @approved)
}

// The stage that a closed permit was closed from, with any locks that it would now find on.
fn stage_before_closing(closed: Permit, approved: Schedule) -> Stage? {
  match closed.stage {
    :handed_back(engineer, start, _) =>
      :started(engineer, start, holders_of(closed.plan.booking.breakers, approved))
    :unused(engineer, _) => :approved(engineer)
    else => none
  }
}

// The permit is closed, its hours aren't over, and reopening it brings no loss that wasn't accepted
// and no outage that wasn't named.
spec fn can_be_undone(number: Int, signoff: Signoff, named: [Rack], approved: Schedule) -> Bool {
  any i, it in approved.permits {
    it.number == number
      and stage_before_closing(it, approved) is some(stage)
      and not is_blank(signoff.name)
      and signoff.hour() < it.plan.booking.period.end()
      and have_consent(approved.with_undone(i, stage, Step { act: :undo, signoff }))
      and (it.stage is :unused(_, _)
        or every rack: Rack { not would_surprise(rack, it, approved, signoff.hour()) })
      and every rack: Rack {
        named.has(rack) or not would_be_dark(rack, it, approved, signoff.hour())
      }
  }
}

// The permit is as it was before it was closed, with one more step. No other's locks have changed.
spec fn is_undone(number: Int, signoff: Signoff, before: Schedule, after: Schedule) -> Bool {
  after.permits.size == before.permits.size and every i, was in before.permits {
    it = after.permits[i]
    if was.number != number {
      it.has_forgotten(number, was)
    } else {
      it.follows(was, it.stage, Step { act: :undo, signoff }) and match was.stage {
        :handed_back(engineer, start, _) =>
          it.stage == :started(engineer, start, holders_of(was.plan.booking.breakers, before))
        :unused(engineer, _) => it.stage == :approved(engineer)
        else => false
      }
    }
  }
}

// No rack that wasn't named has lost its power to the locks, or has none in the hours that are
// left.
spec fn cuts_power_only_to(
  named: [Rack],
  number: Int,
  now: Int,
  before: Schedule,
  after: Schedule,
) -> Bool {
  by_the_locks = every rack: Rack {
    named.has(rack) or loss_now(rack, after) != :power or loss_now(rack, before) == :power
  }

  by_the_bookings = every was in before.permits {
    own = was.plan.booking
    was.number != number or every hour in own.period.start..own.period.end() {
      every rack: Rack {
        named.has(rack)
          or hour < now
          or loss_at(hour, rack, own, bookings_of(before.permits)) != :power
      }
    }
  }

  by_the_locks and by_the_bookings
}
