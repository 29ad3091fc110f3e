// Adding a request to the approved work, and taking it out again.
part of register

spec fn Register.has_judged_all_but(self, number: Int, before: Register) -> Bool {
  every other: Int {
    other == number or is_judged(@requests.get(other), before.requests.get(other), @approved)
  }
}

pub fn Register.approve(edit self, number: Int, engineer: Str, now: Int) {
  claim succeeds
    == ((old @requests).get(number) is some(before)
      and before.stage == :submitted
      and not is_blank(engineer)
      and now < before.plan.booking.period.end())

  claim if fails { identical(self, old self) } else { @next_number == old @next_number }

  // From now on the request's breakers count against others, beside all that counted before.
  claim if succeeds {
    (old @requests).get(number) is some(before)
      and before.stage == :submitted
      and bookings_of(@approved.permits)
        == bookings_of(old @approved.permits) + [before.plan.booking]
  }

  // It joins the approved permits as it stood, and the other requests are only judged again.
  claim if succeeds and (old @requests).get(number) is some(before) {
    @approved.permits.last() is some(last)
      and last.stage is :approved(_)
      and identical(
        @approved.permits,
        old @approved.permits + [Permit { ..before, stage: last.stage }],
      )
  }

  claim if succeeds { @has_judged_all_but(number, old self) }

  request = @submitted(number)
  if is_blank(engineer) { fail Refusal.unnamed }
  if request.plan.booking.period.end() <= now { fail Refusal.already_ended }

  @requests.swap_remove(number)
  @approved.add(Permit { ..request, stage: :approved(unicode.trim(engineer)) })
  judge_all(edit @requests, @approved)
}

// Makes an approved permit a draft again. One that has begun stays, as its breakers may be open.
pub fn Register.revoke(edit self, number: Int, now: Int) {
  claim succeeds == any it in old @approved.permits {
    it.number == number
      and it.stage is :approved(_)
      and it.steps.is_empty()
      and now < it.plan.booking.period.start
  }

  claim if fails { identical(self, old self) } else { @next_number == old @next_number }

  // Just the permit that was named stops counting, and it's judged as a draft from now on.
  claim if succeeds {
    every i, it in old @approved.permits {
      if it.number == number {
        identical(@approved.permits, (old @approved.permits).without(i))
          and is_judged(@requests.get(number), Permit { ..it, stage: :draft(:revoked) }, @approved)
      }
    }
  }

  claim if succeeds { @has_judged_all_but(number, old self) }

  // A breaker that a crew may have opened by now goes on counting, in every hour of their permit.
  claim every it in old @approved.permits {
    if it.plan.booking.period.start <= now { @approved.permits.has(it) }
  }

  // Nobody else has to ask their customers again because this work was called off.
  claim @keeps_requests_of(old self)

  position = @position_of(number)
  named = @approved.permits[position]
  if not named.steps.is_empty() or named.plan.booking.period.start <= now {
    fail Refusal.already_begun
  }

  revoked = @approved.remove(position)
  prove every _, it in @requests { it.is_sound_request(bookings_of(@approved.permits)) } by {
    less_work_keeps_it_sound(it, bookings_of(@approved.permits), bookings_of(old @approved.permits))
  }

  @requests[number] = Permit { ..revoked, stage: :draft(:revoked) }
  judge_all(edit @requests, @approved)
}
