// A request, from its first draft until it awaits review.
part of register

// The approved work is as it was, and so is every request but this one.
spec fn Register.differs_only_in(self, number: Int, before: Register) -> Bool {
  identical(@approved, before.approved)
    and @next_number >= before.next_number
    and every other: Int {
      other == number or identical(@requests.get(other), before.requests.get(other))
    }
}

spec fn Register.has_draft(self, number: Int) -> Bool {
  @requests.get(number) is some(request) and request.stage is :draft(_)
}

// Adds a draft, and returns its number.
pub fn Register.begin(edit self, plan: Plan) -> Int {
  claim not (old @requests).has(result) and result >= old @next_number
  claim identical(@requests.get(result), some(Permit { number: result, plan }))
  claim @differs_only_in(result, old self)

  number = @next_number
  @requests[number] = Permit { number, plan }
  @next_number += 1
  number
}

// Returns the number of a draft that has this plan and nothing else, adding one if there's none.
pub fn Register.begin_or_reuse(edit self, plan: Plan) -> Int {
  claim @requests.get(result) == Permit { number: result, plan }
  claim identical(self, old self)
    or (not (old @requests).has(result) and @differs_only_in(result, old self))

  var untouched = Permit { number: @next_number, plan }
  for number, request in @requests {
    untouched.number = number
    if request == untouched { return number }
  }

  @begin(plan)
}

pub fn Register.revise(edit self, number: Int, plan: Plan) {
  claim succeeds == (old self).has_draft(number)
  claim if fails { identical(self, old self) } else { @differs_only_in(number, old self) }
  claim if succeeds and (old @requests).get(number) is some(before) {
    @requests.get(number) is some(after)
      and after.plan == plan
      and after.stage == before.stage
      and after.signatures.are_left_of(
        before.signatures,
        plan.booking,
        bookings_of(@approved.permits),
      )
  }

  var request = @draft(number)
  request.plan = plan
  request.judge_again(@approved.bookings())
  @requests[number] = request
}

pub fn Register.acknowledge(edit self, number: Int, customer: Customer, signed: Acknowledgment) {
  claim succeeds
    == ((old self).has_draft(number)
      and not is_blank(signed.signer)
      and signed.covers(
        customer,
        (old @requests)[number].plan.booking,
        bookings_of(@approved.permits),
      ))

  claim if fails { identical(self, old self) } else { @differs_only_in(number, old self) }
  claim if succeeds {
    @requests.get(number) is some(after)
      and after.differs_only_for((old @requests)[number], customer, signed)
  }

  var request = @draft(number)
  if is_blank(signed.signer) { fail Refusal.unnamed }
  if not request.signatures.add(customer, signed, request.plan.booking, @approved.bookings()) {
    fail Refusal.exposure_grew
  }

  @requests[number] = request
}

pub fn Register.withdraw_acknowledgment(edit self, number: Int, customer: Customer) {
  claim succeeds == (old self).has_draft(number)
  claim if fails { identical(self, old self) } else { @differs_only_in(number, old self) }
  claim if succeeds {
    @requests.get(number) is some(after)
      and after.differs_only_for((old @requests)[number], customer, none)
  }

  var request = @draft(number)
  request.signatures.standing.swap_remove(customer)
  @requests[number] = request
}

pub fn Register.discard(edit self, number: Int) {
  claim succeeds == (old self).has_draft(number)
  claim if fails { identical(self, old self) } else { @differs_only_in(number, old self) }
  claim if succeeds { not @requests.has(number) }

  _ = @draft(number)
  @requests.swap_remove(number)
}

// Hands a draft to the site engineer.
pub fn Register.finish(edit self, number: Int, now: Int) {
  claim succeeds
    == ((old @requests).get(number) is some(before)
      and before.stage is :draft(_)
      and before.plan.is_filled_in(now)
      and before.is_complete(bookings_of(@approved.permits)))

  claim if fails { identical(self, old self) } else { @differs_only_in(number, old self) }
  claim if succeeds {
    identical(@requests.get(number), some(Permit { ..(old @requests)[number], stage: :submitted }))
  }

  request = @draft(number)
  if not request.obstacles(@approved.bookings(), now).is_empty() { fail Refusal.incomplete }
  @requests[number] = Permit { ..request, stage: :submitted }
}

// Makes a finished request a draft again. There's no setback if the contractor asked for it back.
pub fn Register.reopen(edit self, number: Int, setback: Setback?) {
  claim succeeds == ((old @requests).get(number) is some(before) and before.stage == :submitted)
  claim if fails { identical(self, old self) } else { @differs_only_in(number, old self) }
  claim if succeeds {
    identical(
      @requests.get(number),
      some(Permit { ..(old @requests)[number], stage: :draft(setback) }),
    )
  }

  request = @submitted(number)
  @requests[number] = Permit { ..request, stage: :draft(setback) }
}

pub fn Register.draft(self, number: Int) -> Permit {
  if @requests.get(number) is some(request) and request.stage is :draft(_) { return request }
  fail Refusal.moved_on
}
