// All of the site's permits, and what stays true of them. The parts have every way in which they
// can change.
import json { Json }
import unicode
import ./consent { Clash, clash_in, have_consent, less_work_keeps_consent }
import ./exposure { loss_at }
import ./locks {
  Worsening, holders_of, locking_surprises_nobody, loss_now, same_locks_same_loss, worsening_by,
  would_surprise,
}
import ./outage { dark_racks, would_be_dark }
import ./permit { Permit, Plan, Setback, Signoff, Stage, Step, is_blank, less_work_keeps_it_sound }
import ./plant { Customer, Rack }
import ./schedule { Schedule, bookings_of, could_be_approved }
import ./signatures { Acknowledgment }

part register/requests, register/approvals, register/on_site, register/undoing, register/saving

const first_number = 1041

pub type Refusal =
  | moved_on
  | incomplete
  | unnamed
  | exposure_grew
  | not_yet_begun
  | already_begun
  | already_ended
  | would_worsen(Worsening)
  | cannot_relock(Worsening)
  | would_clash(Clash)
  | outage_grew(unnamed: List<Rack>)

// `requests` has the drafts and those that await review, by number. However the register changes,
// none has an acknowledgment that's been outgrown, and a finished one is isolated and acknowledged.
pub type Register {
  pub readonly approved: Schedule,
  pub readonly requests: Map<Int, Permit>,
  next_number: Int,
}
  claim every _, request in @requests { request.is_sound_request(bookings_of(@approved.permits)) }
  // A number names just one permit, whether it's approved or not.
  claim every number, request in @requests { request.number == number and number < @next_number }
  claim every it in @approved.permits { not @requests.has(it.number) and it.number < @next_number }
  claim @approved.permits.all_distinct(it => it.number)
  // A permit that has been started or closed has a record, whichever version saved it.
  claim every it in @approved.permits { it.stage is :approved(_) or not it.steps.is_empty() }
  // Nothing else takes a permit out of the approved work.
  claim every method except [revoke] {
    every was in old @approved.permits {
      any it in @approved.permits { it == Permit { ..was, stage: it.stage, steps: it.steps } }
    }
  }
  // Nothing else changes an approved permit's stage.
  claim every method except [revoke, start, hand_back, close_unused, undo_closing] {
    every it in old @approved.permits { @approved.permits.has(it) }
  }
  // A closed permit stays just as it is, until its closing is undone.
  claim every method except [undo_closing] {
    every it in old @approved.permits {
      if it.is_closed() { @approved.permits.has(it) }
    }
  }
  // Only handing back takes a lock off.
  claim every method except [hand_back] {
    every was in old @approved.permits {
      if was.holds_locks() {
        any it in @approved.permits { it.holds_locks() and it == Permit { ..was, stage: it.stage } }
      }
    }
  }
  // No step is removed from a record or altered, so a permit that has one is never revoked.
  claim every method {
    every was in old @approved.permits {
      was.steps.is_empty()
        or any it in @approved.permits { it.number == was.number and it.has_record_from(was) }
    }
  }

pub fn Register.new() -> Register {
  Register { approved: Schedule(), requests: Map(), next_number: first_number }
}

pub fn Register.permits(self) -> List<Permit> {
  claim is_permutation(result, @approved.permits + @requests.values())
  claim every i in 1..result.size { result[i - 1].number < result[i].number }
  claim every it in result { @approved.has_no_namesake_of(it) }

  (@approved.permits + @requests.values()).sorted_by(it => it.number)
}

fn Register.position_of(self, number: Int) -> Size {
  @approved.permits.find_where(it => it.number == number) else fail Refusal.moved_on
}

// No request has been dropped or made up, and one that was there has only been judged again.
spec fn is_judged(after: Permit?, before: Permit?, approved: Schedule) -> Bool {
  match before {
    some(was) => after is some(it) and it.is_judged_from(was, bookings_of(approved.permits))
    none => after is none
  }
}

fn judge_all(edit requests: Map<Int, Permit>, approved: Schedule) {
  proved require every _, it in requests {
    it.stage is :draft(_) or (it.stage == :submitted and it.plan.is_safe())
  }

  claim every _, it in requests { it.is_sound_request(bookings_of(approved.permits)) }
  claim every number: Int {
    is_judged(requests.get(number), (old requests).get(number), approved)
  }

  others = approved.bookings()
  for _, edit request in requests { request.judge_again(others) }
}

fn Register.submitted(self, number: Int) -> Permit {
  if @requests.get(number) is some(request) and request.stage == :submitted { return request }
  fail Refusal.moved_on
}

spec fn Register.keeps_requests_of(self, before: Register) -> Bool {
  every number, was in before.requests { @requests.get(number) is some(it) and it.stands_as(was) }
}
