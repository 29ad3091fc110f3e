// All of the site's permits, and every way in which they can change.
import json { Json }
import unicode
import ./consent { Clash, clash_in, have_consent }
import ./exposure { loss_at }
import ./locks {
  Surprise, holders_of, locking_surprises_nobody, loss_now, overdue_permits, same_locks_same_loss,
  surprises_of, would_surprise,
}
import ./outage { dark_racks, would_be_dark }
import ./permit { Permit, Plan, Setback, Signoff, Stage, Step, is_blank, less_work_keeps_it_sound }
import ./plant { Customer, Rack }
import ./schedule { Schedule, bookings_of, could_be_approved }
import ./signatures { Acknowledgment }

const first_number = 1041

pub type Refusal =
  | moved_on
  | incomplete
  | unnamed
  | exposure_grew
  | not_yet_begun
  | already_begun
  | already_ended
  | would_worsen(racks: List<Surprise>, overdue: List<Int>)
  | cannot_relock(racks: List<Surprise>, overdue: List<Int>)
  | would_clash(Clash)
  | outage_grew(unnamed: List<Rack>)

// `requests` has the drafts and those that await review, by number. However the register changes,
// none has an acknowledgment that's been outgrown, and a finished one is isolated and acknowledged.
pub type Register {
  pub readonly approved: Schedule,
  pub readonly requests: Map<Int, Permit>,
  next_number: Int,
}
  claim every _, request in @requests { request.is_sound_request(bookings_of(@approved.permits)) }
  // A number names just one permit, whether it's approved or not.
  claim every number, request in @requests { request.number == number and number < @next_number }
  claim every it in @approved.permits { not @requests.has(it.number) and it.number < @next_number }
  claim @approved.permits.all_distinct(it => it.number)
  // Nothing else takes a permit out of the approved work.
  claim every method except [revoke] {
    every was in old @approved.permits {
      any it in @approved.permits { it == Permit { ..was, stage: it.stage, steps: it.steps } }
    }
  }
  // Nothing else changes an approved permit's stage.
  claim every method except [revoke, start, hand_back, close_unused, undo_closing] {
    every it in old @approved.permits { @approved.permits.has(it) }
  }
  // A closed permit stays just as it is, until its closing is undone.
  claim every method except [undo_closing] {
    every it in old @approved.permits {
      if it.is_closed() { @approved.permits.has(it) }
    }
  }
  // Only handing back takes a lock off.
  claim every method except [hand_back] {
    every was in old @approved.permits {
      if was.holds_locks() {
        any it in @approved.permits { it.holds_locks() and it == Permit { ..was, stage: it.stage } }
      }
    }
  }
  // No step is removed from a record or altered, so a permit that has one is never revoked.
  claim every method {
    every was in old @approved.permits {
      was.record().is_empty()
        or any it in @approved.permits { it.number == was.number and it.has_record_from(was) }
    }
  }

pub fn Register.new() -> Register {
  Register { approved: Schedule(), requests: Map(), next_number: first_number }
}

pub fn Register.permits(self) -> List<Permit> {
  claim is_permutation(result, @approved.permits + @requests.values())
  claim every i in 1..result.size { result[i - 1].number < result[i].number }
  claim every it in result { @approved.has_no_namesake_of(it) }

  (@approved.permits + @requests.values()).sorted_by(it => it.number)
}

// The approved work is as it was, and so is every request but this one.
spec fn Register.differs_only_in(self, number: Int, before: Register) -> Bool {
  identical(@approved, before.approved)
    and @next_number >= before.next_number
    and every other: Int {
      other == number or identical(@requests.get(other), before.requests.get(other))
    }
}

spec fn Register.has_judged_all_but(self, number: Int, before: Register) -> Bool {
  every other: Int {
    other == number or is_judged(@requests.get(other), before.requests.get(other), @approved)
  }
}

spec fn Register.has_draft(self, number: Int) -> Bool {
  @requests.get(number) is some(request) and request.stage is :draft(_)
}

// Adds a draft, and returns its number.
pub fn Register.begin(edit self, plan: Plan) -> Int {
  claim not (old @requests).has(result) and result >= old @next_number
  claim identical(@requests.get(result), some(Permit { number: result, plan }))
  claim @differs_only_in(result, old self)

  number = @next_number
  @requests[number] = Permit { number, plan }
  @next_number += 1
  number
}

// Returns the number of a draft that has this plan and nothing else, adding one if there's none.
pub fn Register.begin_or_reuse(edit self, plan: Plan) -> Int {
  claim @requests.get(result) == Permit { number: result, plan }
  claim identical(self, old self)
    or (not (old @requests).has(result) and @differs_only_in(result, old self))

  var untouched = Permit { number: @next_number, plan }
  for number, request in @requests {
    untouched.number = number
    if request == untouched { return number }
  }

  @begin(plan)
}

pub fn Register.revise(edit self, number: Int, plan: Plan) {
  claim succeeds == (old self).has_draft(number)
  claim if fails { identical(self, old self) } else { @differs_only_in(number, old self) }
  claim if succeeds and (old @requests).get(number) is some(before) {
    @requests.get(number) is some(after)
      and after.plan == plan
      and after.stage == before.stage
      and after.signatures.are_left_of(
        before.signatures,
        plan.booking,
        bookings_of(@approved.permits),
      )
  }

  var request = @draft(number)
  request.plan = plan
  request.judge_again(@approved.bookings())
  @requests[number] = request
}

pub fn Register.acknowledge(edit self, number: Int, customer: Customer, signed: Acknowledgment) {
  claim succeeds
    == ((old self).has_draft(number)
      and not is_blank(signed.signer)
      and signed.covers(
        customer,
        (old @requests)[number].plan.booking,
        bookings_of(@approved.permits),
      ))

  claim if fails { identical(self, old self) } else { @differs_only_in(number, old self) }
  claim if succeeds {
    @requests.get(number) is some(after)
      and after.differs_only_for((old @requests)[number], customer, signed)
  }

  var request = @draft(number)
  if is_blank(signed.signer) { fail Refusal.unnamed }
  if not request.signatures.add(customer, signed, request.plan.booking, @approved.bookings()) {
    fail Refusal.exposure_grew
  }

  @requests[number] = request
}

pub fn Register.withdraw_acknowledgment(edit self, number: Int, customer: Customer) {
  claim succeeds == (old self).has_draft(number)
  claim if fails { identical(self, old self) } else { @differs_only_in(number, old self) }
  claim if succeeds {
    @requests.get(number) is some(after)
      and after.differs_only_for((old @requests)[number], customer, none)
  }

  var request = @draft(number)
  request.signatures.standing.swap_remove(customer)
  @requests[number] = request
}

pub fn Register.discard(edit self, number: Int) {
  claim succeeds == (old self).has_draft(number)
  claim if fails { identical(self, old self) } else { @differs_only_in(number, old self) }
  claim if succeeds { not @requests.has(number) }

  _ = @draft(number)
  @requests.swap_remove(number)
}

// Hands a draft to the site engineer.
pub fn Register.finish(edit self, number: Int, now: Int) {
  claim succeeds
    == ((old @requests).get(number) is some(before)
      and before.stage is :draft(_)
      and before.plan.is_filled_in(now)
      and before.is_complete(bookings_of(@approved.permits)))

  claim if fails { identical(self, old self) } else { @differs_only_in(number, old self) }
  claim if succeeds {
    identical(@requests.get(number), some(Permit { ..(old @requests)[number], stage: :submitted }))
  }

  request = @draft(number)
  if not request.obstacles(@approved.bookings(), now).is_empty() { fail Refusal.incomplete }
  @requests[number] = Permit { ..request, stage: :submitted }
}

// Makes a finished request a draft again. There's no setback if the contractor asked for it back.
pub fn Register.reopen(edit self, number: Int, setback: Setback?) {
  claim succeeds == ((old @requests).get(number) is some(before) and before.stage == :submitted)
  claim if fails { identical(self, old self) } else { @differs_only_in(number, old self) }
  claim if succeeds {
    identical(
      @requests.get(number),
      some(Permit { ..(old @requests)[number], stage: :draft(setback) }),
    )
  }

  request = @submitted(number)
  @requests[number] = Permit { ..request, stage: :draft(setback) }
}

pub fn Register.approve(edit self, number: Int, engineer: Str, now: Int) {
  claim succeeds
    == ((old @requests).get(number) is some(before)
      and before.stage == :submitted
      and not is_blank(engineer)
      and now < before.plan.booking.period.end())

  claim if fails { identical(self, old self) } else { @next_number == old @next_number }

  // From now on the request's breakers count against others, beside all that counted before.
  claim if succeeds {
    (old @requests).get(number) is some(before)
      and before.stage == :submitted
      and bookings_of(@approved.permits)
        == bookings_of(old @approved.permits) + [before.plan.booking]
  }

  // It joins the approved permits as it stood, and the other requests are only judged again.
  claim if succeeds and (old @requests).get(number) is some(before) {
    @approved.permits.last() is some(last)
      and last.stage is :approved(_)
      and identical(
        @approved.permits,
        old @approved.permits + [Permit { ..before, stage: last.stage }],
      )
  }

  claim if succeeds { @has_judged_all_but(number, old self) }

  request = @submitted(number)
  if is_blank(engineer) { fail Refusal.unnamed }
  if request.plan.booking.period.end() <= now { fail Refusal.already_ended }

  @requests.swap_remove(number)
  @approved.add(Permit { ..request, stage: :approved(unicode.trim(engineer)) })
  judge_all(edit @requests, @approved)
}

// Makes an approved permit a draft again. One that has begun stays, as its breakers may be open.
pub fn Register.revoke(edit self, number: Int, now: Int) {
  claim succeeds == any it in old @approved.permits {
    it.number == number
      and it.stage is :approved(_)
      and it.record().is_empty()
      and now < it.plan.booking.period.start
  }

  claim if fails { identical(self, old self) } else { @next_number == old @next_number }

  // Just the permit that was named stops counting, and it's judged as a draft from now on.
  claim if succeeds {
    every i, it in old @approved.permits {
      if it.number == number {
        identical(@approved.permits, (old @approved.permits).without(i))
          and is_judged(@requests.get(number), Permit { ..it, stage: :draft(:revoked) }, @approved)
      }
    }
  }

  claim if succeeds { @has_judged_all_but(number, old self) }

  // A breaker that a crew may have opened by now goes on counting, in every hour of their permit.
  claim every it in old @approved.permits {
    if it.plan.booking.period.start <= now { @approved.permits.has(it) }
  }

  // Nobody else has to ask their customers again because this work was called off.
  claim @keeps_requests_of(old self)

  position = @position_of(number)
  named = @approved.permits[position]
  if not named.record().is_empty() or named.plan.booking.period.start <= now {
    fail Refusal.already_begun
  }

  revoked = @approved.remove(position)
  prove every _, it in @requests { it.is_sound_request(bookings_of(@approved.permits)) } by {
    less_work_keeps_it_sound(it, bookings_of(@approved.permits), bookings_of(old @approved.permits))
  }

  @requests[number] = Permit { ..revoked, stage: :draft(:revoked) }
  judge_all(edit @requests, @approved)
}

// The permit with this number is approved, unstarted and in its hours, and the step has a name.
spec fn is_due(it: Permit, number: Int, signoff: Signoff) -> Bool {
  it.number == number
    and it.stage is :approved(_)
    and it.plan.booking.period.has(signoff.hour())
    and not is_blank(signoff.name)
}

// Puts a permit's lock on each of its breakers.
pub fn Register.start(edit self, number: Int, signoff: Signoff) {
  claim succeeds == any it in old @approved.permits {
    is_due(it, number, signoff)
      and every rack: Rack { not would_surprise(rack, it, old @approved, signoff.hour()) }
  }

  claim if fails { identical(self, old self) }
  claim identical(@requests, old @requests) and @next_number == old @next_number
  claim if succeeds {
    any i, was in old @approved.permits {
      was.number == number
        and @approved.permits[i].stage is :started(engineer, start, joined)
        and joined == holders_of(was.plan.booking.breakers, old @approved)
        and was.stage == :approved(engineer)
        and start == signoff
        and @approved.differs_only_in(
          i,
          @approved.permits[i].stage,
          Step { act: :start, signoff },
          old @approved,
        )
    }
  }

  // Whatever is locked already, no rack is left worse off than its customer accepted for this hour.
  claim if succeeds {
    every rack: Rack {
      after = loss_now(rack, @approved)
      after == loss_now(rack, old @approved)
        or (old @approved).has_accepted(signoff.hour(), rack, after)
    }
  }

  (position, engineer) = @due(number, signoff)
  starting = @approved.permits[position]
  racks = surprises_of(starting, @approved, signoff.hour())
  if not racks.is_empty() {
    prove would_surprise(racks[0].rack, starting, @approved, signoff.hour())
    overdue = overdue_permits(@approved, signoff.hour()).map(it => it.number)
    fail Refusal.would_worsen(racks, overdue)
  }

  joined = holders_of(starting.plan.booking.breakers, @approved)
  @approved.advance(position, :started(engineer, signoff, joined), Step { act: :start, signoff })
  proof locking_surprises_nobody(
    (old @approved).permits[position],
    old @approved,
    @approved,
    old @approved,
    signoff.hour(),
  )
}

// Closes a permit that holds locks, and so takes them off. The clock doesn't matter.
pub fn Register.hand_back(edit self, number: Int, signoff: Signoff) {
  claim succeeds == any it in old @approved.permits {
    it.number == number and it.holds_locks() and not is_blank(signoff.name)
  }

  claim if fails { identical(self, old self) }
  claim identical(@requests, old @requests) and @next_number == old @next_number
  claim if succeeds {
    any i, was in old @approved.permits {
      was.number == number
        and was.stage is :started(engineer, start, _)
        and @approved.differs_only_in(
          i,
          :handed_back(engineer, start, signoff),
          Step { act: :hand_back, signoff },
          old @approved,
        )
    }
  }

  // Every other crew keeps its locks.
  claim every it in old @approved.permits {
    if it.number != number { @approved.permits.has(it) }
  }

  position = @position_of(number)
  :started(engineer, start, _) = @approved.permits[position].stage else fail Refusal.moved_on
  if is_blank(signoff.name) { fail Refusal.unnamed }
  @approved.advance(position, :handed_back(engineer, start, signoff), Step {
    act: :hand_back,
    signoff,
  })

  prove every _, it in @requests { it.is_sound_request(bookings_of(@approved.permits)) } by {
    less_work_keeps_it_sound(it, bookings_of(@approved.permits), bookings_of(old @approved.permits))
  }
}

// Closes a permit whose crew opened nothing.
pub fn Register.close_unused(edit self, number: Int, signoff: Signoff) {
  claim succeeds == any it in old @approved.permits { is_due(it, number, signoff) }
  claim if fails { identical(self, old self) }
  claim identical(@requests, old @requests) and @next_number == old @next_number
  claim if succeeds {
    any i, was in old @approved.permits {
      was.number == number
        and was.stage is :approved(engineer)
        and @approved.differs_only_in(
          i,
          :unused(engineer, signoff),
          Step { act: :close_unused, signoff },
          old @approved,
        )
    }
  }

  (position, engineer) = @due(number, signoff)
  @approved.advance(position, :unused(engineer, signoff), Step { act: :close_unused, signoff })
  prove every _, it in @requests { it.is_sound_request(bookings_of(@approved.permits)) } by {
    less_work_keeps_it_sound(it, bookings_of(@approved.permits), bookings_of(old @approved.permits))
  }
}

// The stage that a closed permit was closed from, with any locks that it would now find on.
fn stage_before_closing(closed: Permit, approved: Schedule) -> Stage? {
  match closed.stage {
    :handed_back(engineer, start, _) =>
      :started(engineer, start, holders_of(closed.plan.booking.breakers, approved))
    :unused(engineer, _) => :approved(engineer)
    else => none
  }
}

// Takes a closed permit back to the stage that it was closed from, and judges all requests again.
// `named` has the racks that the engineer was told would have no power.
pub fn Register.undo_closing(edit self, number: Int, signoff: Signoff, named: [Rack]) {
  spec step = Step { act: :undo, signoff }
  claim succeeds == any i, it in old @approved.permits {
    it.number == number
      and stage_before_closing(it, old @approved) is some(stage)
      and not is_blank(signoff.name)
      and signoff.hour() < it.plan.booking.period.end()
      and have_consent((old @approved).with_undone(i, stage, step))
      and (it.stage is :unused(_, _)
        or every rack: Rack { not would_surprise(rack, it, old @approved, signoff.hour()) })
      and every rack: Rack {
        named.has(rack) or not would_be_dark(rack, it, old @approved, signoff.hour())
      }
  }

  claim if fails { identical(self, old self) } else { @next_number == old @next_number }

  // It's as it was before it was closed, with one more step, and no other permit's locks change.
  claim if succeeds {
    @approved.permits.size == old @approved.permits.size and every i, was in old @approved.permits {
      it = @approved.permits[i]
      if was.number != number {
        it.has_forgotten(number, was)
      } else {
        it.follows(was, it.stage, step) and match was.stage {
          :handed_back(engineer, start, _) => it.stage
            == :started(engineer, start, holders_of(was.plan.booking.breakers, old @approved))
          :unused(engineer, _) => it.stage == :approved(engineer)
          else => false
        }
      }
    }
  }

  claim if succeeds {
    every other: Int {
      is_judged(@requests.get(other), (old @requests).get(other), @approved)
    }
  }

  // Whatever is locked already, no rack is left worse off than its customer accepted for this hour.
  claim if succeeds {
    every rack: Rack {
      after = loss_now(rack, @approved)
      after == loss_now(rack, old @approved) or @approved.has_accepted(signoff.hour(), rack, after)
    }
  }

  // No rack that wasn't named loses its power to the locks, or has none in the hours that are left.
  claim if succeeds {
    every rack: Rack {
      named.has(rack)
        or loss_now(rack, @approved) != :power
        or loss_now(rack, old @approved) == :power
    }
  }

  claim if succeeds {
    every was in old @approved.permits {
      own = was.plan.booking
      was.number != number or every hour in own.period.start..own.period.end() {
        every rack: Rack {
          named.has(rack)
            or hour < signoff.hour()
            or loss_at(hour, rack, own, bookings_of(old @approved.permits)) != :power
        }
      }
    }
  }

  position = @position_of(number)
  closed = @approved.permits[position]
  stage = stage_before_closing(closed, @approved) else fail Refusal.moved_on
  if is_blank(signoff.name) { fail Refusal.unnamed }
  if closed.plan.booking.period.end() <= signoff.hour() { fail Refusal.already_ended }

  // Other work may have been approved in the hours that the closing freed.
  undone = @approved.with_undone(position, stage, Step { act: :undo, signoff })
  if clash_in(undone) is some(clash) { fail Refusal.would_clash(clash) }

  // Its breakers may have been closed, so opening them again is judged as a start is.
  if closed.stage is :handed_back(_, _, _) {
    racks = surprises_of(closed, @approved, signoff.hour())
    if not racks.is_empty() {
      prove would_surprise(racks[0].rack, closed, @approved, signoff.hour())
      overdue = overdue_permits(@approved, signoff.hour()).map(it => it.number)
      fail Refusal.cannot_relock(racks, overdue)
    }
  }

  // This comes last, as it's the one refusal that asking again gets past.
  unnamed = dark_racks(closed, @approved, signoff.hour()).filter(it => not named.has(it))
  if not unnamed.is_empty() { fail Refusal.outage_grew(unnamed) }

  @approved = Schedule.of(undone) else panic("the permits don't clash")
  proof if stage is :started(_, _, _) {
    locking_surprises_nobody(
      (old @approved).permits[position],
      old @approved,
      @approved,
      @approved,
      signoff.hour(),
    )
  } else {
    same_locks_same_loss(old @approved, @approved)
  }

  judge_all(edit @requests, @approved)
}

// The position of an unstarted permit that's in its hours, and who approved it.
fn Register.due(self, number: Int, signoff: Signoff) -> (Size, Text) {
  position = @position_of(number)
  named = @approved.permits[position]
  :approved(engineer) = named.stage else fail Refusal.moved_on
  if is_blank(signoff.name) { fail Refusal.unnamed }
  if signoff.hour() < named.plan.booking.period.start { fail Refusal.not_yet_begun }
  if named.plan.booking.period.end() <= signoff.hour() { fail Refusal.already_ended }
  (position, engineer)
}

fn Register.position_of(self, number: Int) -> Size {
  @approved.permits.find_where(it => it.number == number) else fail Refusal.moved_on
}

// No request has been dropped or made up, and one that was there has only been judged again.
spec fn is_judged(after: Permit?, before: Permit?, approved: Schedule) -> Bool {
  match before {
    some(was) => after is some(it) and it.is_judged_from(was, bookings_of(approved.permits))
    none => after is none
  }
}

fn judge_all(edit requests: Map<Int, Permit>, approved: Schedule) {
  proved require every _, it in requests {
    it.stage is :draft(_) or (it.stage == :submitted and it.plan.is_safe())
  }

  claim every _, it in requests { it.is_sound_request(bookings_of(approved.permits)) }
  claim every number: Int {
    is_judged(requests.get(number), (old requests).get(number), approved)
  }

  others = approved.bookings()
  for _, edit request in requests { request.judge_again(others) }
}

pub fn Register.draft(self, number: Int) -> Permit {
  if @requests.get(number) is some(request) and request.stage is :draft(_) { return request }
  fail Refusal.moved_on
}

fn Register.submitted(self, number: Int) -> Permit {
  if @requests.get(number) is some(request) and request.stage == :submitted { return request }
  fail Refusal.moved_on
}

pub data Saved is Json { approved: List<Permit>, requests: List<Permit>, next_number: Int }

spec fn Saved.keeps_the_rules(self) -> Bool {
  (@approved + @requests).all_distinct(it => it.number)
    and (every it in @approved + @requests { it.number < @next_number })
    and could_be_approved(@approved)
    and every it in @requests {
      it.stage is :draft(_) or (it.stage == :submitted and it.plan.is_safe())
    }
}

// What's saved may have been changed by hand, so loading judges every permit again.
pub Register is StandIn {
  fn stand_in(self) -> Saved {
    Saved { approved: @approved.permits, requests: @requests.values(), next_number: @next_number }
  }

  fn from_stand_in(take saved: Saved) -> Register? {
    claim if saved.keeps_the_rules() { result is not none }
    claim if result is some(book) {
      book.approved.stands_as(saved.approved)
        and book.next_number == saved.next_number
        and (every it in saved.requests {
          is_judged(book.requests.get(it.number), it, book.approved)
        })
        and every number, _ in book.requests {
          any it in saved.requests { it.number == number }
        }
    }

    numbers = (saved.approved + saved.requests).map(it => it.number)
    if Set.of(numbers).size < numbers.size or numbers.any(it => it >= saved.next_number) {
      return none
    }

    approved = try Schedule.of(saved.approved)
    var requests = Map.of(saved.requests, it => (it.number, it))
    if not requests.all(
      (_, it) => it.stage is :draft(_) or (it.stage == :submitted and it.plan.danger() is none)
    ) {
      return none
    }

    judge_all(edit requests, approved)
    Register { approved, requests, next_number: saved.next_number }
  }
}

// A reload is never the reason that a permit, an approval or an acknowledgment is lost.
pub proof fn reloading_loses_nothing(book: Register) {
  claim if Register.from_stand_in(book.stand_in()) returns read_back {
    read_back is some(loaded)
      and loaded.approved.stands_as(book.approved.permits)
      and loaded.keeps_requests_of(book)
  }
}

spec fn Register.keeps_requests_of(self, before: Register) -> Bool {
  every number, was in before.requests { @requests.get(number) is some(it) and it.stands_as(was) }
}
