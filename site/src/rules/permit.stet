// One permit, and what stands between it and the site engineer.
import json { Json }
import unicode
import ../irish_time { hour_of }
import ./booking { Booking, Period, is_less_work }
import ./exposure { less_work_loses_no_more }
import ./isolation { is_isolated, live_path }
import ./plant { Breaker, Customer, Equipment }
import ./signatures { Acknowledgment, Signatures }

// `crew` has those who work under the `lead`, who may also work alone.
pub data Job is Json {
  title: Text = "",
  company: Text = "",
  lead: Text = "",
  crew: List<Text> = [],
}

// Everything that the contractor enters.
pub data Plan is Json { job: Job = Job {}, equipment: Equipment? = none, booking: Booking }

// Why a permit is a draft again.
pub type Setback = sent_back(engineer: Text, reason: Text) | overtaken | revoked

// Who took a step on site, and when.
pub data Signoff is Json { name: Text, at: Moment }

pub fn Signoff.hour(self) -> Int { hour_of(@at) }

pub table Act  | label: Str {
  start        | "Started"
  hand_back    | "Handed back"
  close_unused | "Closed as unused"
  undo         | "Closing undone"
}

pub Act is Json

pub data Step is Json { act: Act, signoff: Signoff }

// Where a permit stands now. `engineer` gave the approval, and `joined` has the numbers of the
// permits that had a lock on one of this one's breakers as its own went on.
//
// `start` and `end` are only copies from the permit's steps. `end` is the closing that's in force,
// and so sets the hours that count. `start` decides nothing, but it's part of the saved form.
pub type Stage =
  | draft(Setback?)
  | submitted
  | approved(engineer: Text)
  | started(engineer: Text, start: Signoff, joined: List<Int>)
  | handed_back(engineer: Text, start: Signoff, end: Signoff)
  | unused(engineer: Text, end: Signoff)

// A permit stays in the approved work as it goes through the later stages.
pub fn Stage.was_approved(self) -> Bool { self is not (:draft(_) | :submitted) }

pub fn Stage.closing(self) -> read Signoff? {
  match self {
    :handed_back(_, _, end) | :unused(_, end) => end
    else => none
  }
}

pub Setback is Json
pub Stage is Json

// `steps` is the permit's record: every step that has been taken on site, in order. Its history is
// read from there, and never from `stage`.
pub data Permit is Json {
  key number: Int,
  plan: Plan,
  stage: Stage = :draft(none),
  signatures: Signatures = Signatures {},
  steps: List<Step> = [],
}

pub fn Permit.has_undoing(self) -> Bool { @steps.any(it => it.act == :undo) }

// This has all the steps that `before` had, just as they were, and may have more after them.
pub spec fn Permit.has_record_from(self, before: Permit) -> Bool {
  before.steps.size <= @steps.size and @steps[..before.steps.size] == before.steps
}

// This is `before` at another stage, with one more step at the end of its record.
pub spec fn Permit.follows(self, before: Permit, stage: Stage, step: Step) -> Bool {
  identical(self, Permit { ..before, stage, steps: @steps }) and @steps == before.steps + [step]
}

pub fn Permit.take_step(edit self, stage: Stage, step: Step) {
  claim @follows(old self, stage, step)

  @steps.push(step)
  @stage = stage
}

// The lock that this permit found under that number came off since, so it's no longer the earlier.
pub fn Permit.forget_lock_of(edit self, number: Int) {
  claim @has_forgotten(number, old self)

  if edit @stage is :started(_, _, joined) { joined.retain(it => it != number) }
}

// This is `before`, except that it doesn't count that permit's lock as earlier than its own.
pub spec fn Permit.has_forgotten(self, number: Int, before: Permit) -> Bool {
  identical(self, Permit { ..before, stage: @stage }) and match before.stage {
    :started(engineer, start, joined) => @stage is :started(still_engineer, still_start, kept)
      and (still_engineer, still_start) == (engineer, start)
      and kept == joined.filter(it => it != number)
    else => @stage == before.stage
  }
}

pub fn Permit.is_closed(self) -> Bool { @stage.closing() is not none }

// The hours in which this counts. They're its booked ones, up to the end of the hour in which it
// was closed. The first always counts, even if the clock had been put back before it.
pub fn Permit.counted_period(self) -> Period {
  claim every hour: Int {
    result.has(hour)
      == (@plan.booking.period.has(hour) and match @stage {
        :handed_back(_, _, end) | :unused(_, end) =>
          hour <= end.hour() or hour == @plan.booking.period.start
        else => true
      })
  }

  booked = @plan.booking.period
  end = @stage.closing() else return booked
  Period { ..booked, length: (end.hour() + 1 - booked.start).clamp(1, booked.length) }
}

pub fn Permit.counted_booking(self) -> Booking {
  Booking { ..@plan.booking, period: @counted_period() }
}

pub fn Permit.holds_locks(self) -> Bool { @stage is :started(_, _, _) }

pub fn Permit.is_handed_back(self) -> Bool { @stage is :handed_back(_, _, _) }

pub fn Permit.joined(self) -> List<Int> {
  if @stage is :started(_, _, joined) { joined } else { [] }
}

pub fn Permit.has_lock_on(self, breaker: Breaker) -> Bool {
  @holds_locks() and @plan.booking.breakers.has(breaker)
}

pub fn Permit.is_overdue(self, now: Int) -> Bool {
  @holds_locks() and @plan.booking.period.end() <= now
}

pub type Obstacle =
  | no_title
  | no_company
  | no_lead
  | start_has_passed
  | no_equipment
  | still_live(Equipment)
  | unacknowledged(List<Customer>)

pub fn is_blank(text: Str) -> Bool { unicode.trim(text).is_empty() }

// Only a plan's own breakers count, since another crew may finish early and close theirs.
pub spec fn Plan.is_safe(self) -> Bool {
  @equipment is some(equipment) and is_isolated(equipment, @booking.breakers)
}

pub fn Plan.danger(self) -> Obstacle? {
  claim (result is none) == @is_safe()

  equipment = @equipment else return :no_equipment
  if live_path(equipment, @booking.breakers) is none { none } else { :still_live(equipment) }
}

pub spec fn Permit.is_complete(self, others: [Booking]) -> Bool {
  @plan.is_safe() and @signatures.are_complete(@plan.booking, others)
}

// What is always true of a permit that hasn't been approved, given the bookings that have been.
pub spec fn Permit.is_sound_request(self, others: [Booking]) -> Bool {
  not @stage.was_approved()
    and @signatures.are_current(@plan.booking, others)
    and (@stage != :submitted or @is_complete(others))
}

// Nothing that counts has changed: the number, plan, stage, record or a standing acknowledgment.
pub spec fn Permit.stands_as(self, before: Permit) -> Bool {
  @number == before.number
    and identical(@plan, before.plan)
    and @stage == before.stage
    and @steps == before.steps
    and every it: Customer {
      @signatures.standing.get(it) == before.signatures.standing.get(it)
    }
}

// This customer's acknowledgment is now `signed`. The plan, the stage and everyone else's are as
// they were.
pub spec fn Permit.differs_only_for(
  self,
  before: Permit,
  customer: Customer,
  signed: Acknowledgment?,
) -> Bool {
  identical(self, Permit { ..before, signatures: @signatures }) and every it: Customer {
    @signatures.standing.get(it)
      == if it == customer { signed } else { before.signatures.standing.get(it) }
  }
}

// Lists what has to be put right before this can be finished, in the hour `now`.
pub fn Permit.obstacles(self, others: [Booking], now: Int) -> List<Obstacle> {
  claim if @signatures.are_current(@plan.booking, others) {
    result.is_empty() == (@plan.is_filled_in(now) and @is_complete(others))
  }

  var found = @plan.gaps(now)
  if @plan.danger() is some(danger) { found.push(danger) }
  missing = @signatures.missing(@plan.booking, others)
  if not missing.is_empty() { found.push(:unacknowledged(missing)) }
  found
}

pub spec fn Plan.is_filled_in(self, now: Int) -> Bool {
  not (is_blank(@job.title) or is_blank(@job.company) or is_blank(@job.lead))
    and now <= @booking.period.start
}

fn Plan.gaps(self, now: Int) -> List<Obstacle> {
  claim result.is_empty() == @is_filled_in(now)

  var found = List<Obstacle>()
  if is_blank(@job.title) { found.push(:no_title) }
  if is_blank(@job.company) { found.push(:no_company) }
  if is_blank(@job.lead) { found.push(:no_lead) }
  if @booking.period.start < now { found.push(:start_has_passed) }
  found
}

// All that judging a request again does: it loses just its outgrown acknowledgments, and is sent
// back just if it was finished and is no longer fully acknowledged.
pub spec fn Permit.is_judged_from(self, before: Permit, others: [Booking]) -> Bool {
  own = before.plan.booking
  is_overtaken = before.stage == :submitted and not before.signatures.are_complete(own, others)
  @number == before.number
    and identical(@plan, before.plan)
    and @steps == before.steps
    and @signatures.are_left_of(before.signatures, own, others)
    and @stage == if is_overtaken { :draft(:overtaken) } else { before.stage }
}

// This follows every change to a request, or to the work that's approved.
pub fn Permit.judge_again(edit self, others: [Booking]) {
  proved require @stage is :draft(_) or (@stage == :submitted and @plan.is_safe())
  claim @is_sound_request(others)
  claim @is_judged_from(old self, others)

  @signatures.clear_outgrown(@plan.booking, others)
  if @stage == :submitted and not @signatures.missing(@plan.booking, others).is_empty() {
    @stage = :draft(:overtaken)
  }
}

// Taking other work away clears none of a request's acknowledgments, and doesn't send it back.
pub proof fn less_work_keeps_it_sound(request: Permit, less: [Booking], more: [Booking]) {
  require request.is_sound_request(more)
  require is_less_work(less, more)
  claim request.is_sound_request(less)

  less_work_loses_no_more(request.plan.booking, less, more)
}
