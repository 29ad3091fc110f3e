// Taking back the closing of a permit.
part of register

// The stage that a closed permit was closed from, with any locks that it would now find on.
fn stage_before_closing(closed: Permit, approved: Schedule) -> Stage? {
  match closed.stage {
    :handed_back(engineer, start, _) =>
      :started(engineer, start, holders_of(closed.plan.booking.breakers, approved))
    :unused(engineer, _) => :approved(engineer)
    else => none
  }
}

// Takes a closed permit back to the stage that it was closed from, and judges all requests again.
// `named` has the racks that the engineer was told would have no power.
pub fn Register.undo_closing(edit self, number: Int, signoff: Signoff, named: [Rack]) {
  spec step = Step { act: :undo, signoff }
  claim succeeds == any i, it in old @approved.permits {
    it.number == number
      and stage_before_closing(it, old @approved) is some(stage)
      and not is_blank(signoff.name)
      and signoff.hour() < it.plan.booking.period.end()
      and have_consent((old @approved).with_undone(i, stage, step))
      and (it.stage is :unused(_, _)
        or every rack: Rack { not would_surprise(rack, it, old @approved, signoff.hour()) })
      and every rack: Rack {
        named.has(rack) or not would_be_dark(rack, it, old @approved, signoff.hour())
      }
  }

  claim if fails { identical(self, old self) } else { @next_number == old @next_number }

  // It's as it was before it was closed, with one more step, and no other permit's locks change.
  claim if succeeds {
    @approved.permits.size == old @approved.permits.size and every i, was in old @approved.permits {
      it = @approved.permits[i]
      if was.number != number {
        it.has_forgotten(number, was)
      } else {
        it.follows(was, it.stage, step) and match was.stage {
          :handed_back(engineer, start, _) => it.stage
            == :started(engineer, start, holders_of(was.plan.booking.breakers, old @approved))
          :unused(engineer, _) => it.stage == :approved(engineer)
          else => false
        }
      }
    }
  }

  claim if succeeds {
    every other: Int {
      is_judged(@requests.get(other), (old @requests).get(other), @approved)
    }
  }

  // Whatever is locked already, no rack is left worse off than its customer accepted for this hour.
  claim if succeeds {
    every rack: Rack {
      after = loss_now(rack, @approved)
      after == loss_now(rack, old @approved) or @approved.has_accepted(signoff.hour(), rack, after)
    }
  }

  // No rack that wasn't named loses its power to the locks, or has none in the hours that are left.
  claim if succeeds {
    every rack: Rack {
      named.has(rack)
        or loss_now(rack, @approved) != :power
        or loss_now(rack, old @approved) == :power
    }
  }

  claim if succeeds {
    every was in old @approved.permits {
      own = was.plan.booking
      was.number != number or every hour in own.period.start..own.period.end() {
        every rack: Rack {
          named.has(rack)
            or hour < signoff.hour()
            or loss_at(hour, rack, own, bookings_of(old @approved.permits)) != :power
        }
      }
    }
  }

  position = @position_of(number)
  closed = @approved.permits[position]
  stage = stage_before_closing(closed, @approved) else fail Refusal.moved_on
  if is_blank(signoff.name) { fail Refusal.unnamed }
  if closed.plan.booking.period.end() <= signoff.hour() { fail Refusal.already_ended }

  // Other work may have been approved in the hours that the closing freed.
  undone = @approved.with_undone(position, stage, Step { act: :undo, signoff })
  if clash_in(undone) is some(clash) { fail Refusal.would_clash(clash) }

  // Its breakers may have been closed, so opening them again is judged as a start is.
  if closed.stage is :handed_back(_, _, _) {
    racks = surprises_of(closed, @approved, signoff.hour())
    if not racks.is_empty() {
      prove would_surprise(racks[0].rack, closed, @approved, signoff.hour())
      overdue = overdue_permits(@approved, signoff.hour()).map(it => it.number)
      fail Refusal.cannot_relock(racks, overdue)
    }
  }

  // This comes last, as it's the one refusal that asking again gets past.
  unnamed = dark_racks(closed, @approved, signoff.hour()).filter(it => not named.has(it))
  if not unnamed.is_empty() { fail Refusal.outage_grew(unnamed) }

  @approved = Schedule.of(undone) else panic("the permits don't clash")
  proof if stage is :started(_, _, _) {
    locking_surprises_nobody(
      (old @approved).permits[position],
      old @approved,
      @approved,
      @approved,
      signoff.hour(),
    )
  } else {
    same_locks_same_loss(old @approved, @approved)
  }

  judge_all(edit @requests, @approved)
}
