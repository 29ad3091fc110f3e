// The register as it's saved, and how it's judged as it's loaded.
part of register

pub data Saved is Json { approved: List<Permit>, requests: List<Permit>, next_number: Int }

spec fn Saved.keeps_the_rules(self) -> Bool {
  (@approved + @requests).all_distinct(it => it.number)
    and (every it in @approved + @requests { it.number < @next_number })
    and could_be_approved(@approved)
    and every it in @requests {
      it.stage is :draft(_) or (it.stage == :submitted and it.plan.is_safe())
    }
}

// What's saved may have been changed by hand, so loading judges every permit again.
pub Register is StandIn {
  fn stand_in(self) -> Saved {
    Saved { approved: @approved.permits, requests: @requests.values(), next_number: @next_number }
  }

  fn from_stand_in(take saved: Saved) -> Register? {
    claim if saved.keeps_the_rules() { result is not none }
    claim if result is some(book) {
      book.approved.stands_as(saved.approved.map(with_steps))
        and book.next_number == saved.next_number
        and (every it in saved.requests {
          is_judged(book.requests.get(it.number), it, book.approved)
        })
        and every number, _ in book.requests {
          any it in saved.requests { it.number == number }
        }
    }

    numbers = (saved.approved + saved.requests).map(it => it.number)
    if Set.of(numbers).size < numbers.size or numbers.any(it => it >= saved.next_number) {
      return none
    }

    spec as_saved = saved.approved
    var permits = saved.approved
    for edit it in permits {
      if it.steps.is_empty() { it.steps = steps_in(it.stage) }
    }

    proof if have_consent(as_saved) { less_work_keeps_consent(permits, as_saved) }
    approved = try Schedule.of(permits)
    var requests = Map.of(saved.requests, it => (it.number, it))
    if not requests.all(
      (_, it) => it.stage is :draft(_) or (it.stage == :submitted and it.plan.danger() is none)
    ) {
      return none
    }

    judge_all(edit requests, approved)
    Register { approved, requests, next_number: saved.next_number }
  }
}

// The versions before undoing saved no steps, so a permit's stage was its whole history. Loading
// writes that out as steps, and no other code has to know of it.
fn steps_in(stage: Stage) -> List<Step> {
  match stage {
    :started(_, start, _) => [Step { act: :start, signoff: start }]
    :handed_back(_, start, end) => [
      Step { act: :start, signoff: start },
      Step { act: :hand_back, signoff: end },
    ]
    :unused(_, end) => [Step { act: :close_unused, signoff: end }]
    else => []
  }
}

spec fn with_steps(saved: Permit) -> Permit {
  if saved.steps.is_empty() { Permit { ..saved, steps: steps_in(saved.stage) } } else { saved }
}

// A reload is never the reason that a permit, an approval or an acknowledgment is lost.
pub proof fn reloading_loses_nothing(book: Register) {
  claim if Register.from_stand_in(book.stand_in()) returns read_back {
    read_back is some(loaded)
      and loaded.approved.stands_as(book.approved.permits)
      and loaded.keeps_requests_of(book)
  }
}
