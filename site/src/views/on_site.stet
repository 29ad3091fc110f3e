// What happens on site once a permit is approved, and what to do with its breakers.
import icons { Icon }
import widgets/dialog
import ../clock
import ../doubts
import ../irish_time
import ../rules/locks { earlier_locks }
import ../rules/permit { Permit }
import ../rules/unlocking { advice_on }
import ../store
import ../unreadable
import ../wording { breaker_tags, reference, references }
import ./step_form { StepForm }

pub view OnSite(shown: Permit) {
  period = shown.plan.booking.period

  match shown.stage {
    :approved(_) if clock.now < period.start => <p id="on-site" class="callout screen-only">
      "It can be started from {irish_time.day_and_clock(period.start)}."
    </p>
    :approved(_) if period.has(clock.now) => {
      <StepForm label="Starting the work" shown={shown} acts={[:start, :close_unused]}/>
    }
    :approved(_) => <p id="on-site" class="callout">
      "Its hours ended before it was started, so it can't be started or closed."
    </p>
    :started(_, _, _) => {
      <Locking started={shown}/>
      <StepForm label="Handing back" shown={shown} acts={[:hand_back]}/>
    }
    :handed_back(_, _, _) => {
      if doubts.crews_not_clear.any(it => it.number == shown.number) {
        <CrewNotClear closed={shown}/>
      }
      <Unlocking closed={shown}/>
    }
    else => {}
  }

  if shown.is_closed() and clock.now < period.end() {
    <StepForm label="Undoing the closing" shown={shown} acts={[:undo]}>
      <small class="muted">"Until {irish_time.day_and_clock(period.end())}"</small>
    </StepForm>
  }
}

view Locking(started: Permit) {
  <div id="locks" class="callout is-warning">
    <strong><Icon name={icons.lock}/>"This permit's locks"</strong>
    <ul>
      for it in earlier_locks(started, store.work_on_site) {
        <li>
          if it.holders.is_empty() {
            "Open and lock " <b>{it.breaker.tag}</b> "."
          } else {
            <b>{it.breaker.tag}</b>
            " is already locked for {references(it.holders)}, and only needs this permit's lock too."
          }
        </li>
      }
    </ul>
  </div>
}

action confirm_clear(number: Int) {
  skip if running

  question = "Is the crew of {reference(number)} clear?"
  detail = "Confirm that nobody is still working under it."
  if await dialog.confirm(question, detail: detail, accept: "The crew is clear") {
    doubts.confirm_crew_clear(number)
    Window.focus("heading")
  }
}

view CrewNotClear(closed: Permit) {
  breakers = closed.plan.booking.breakers
  any_of = if breakers.size == 1 { "" } else { "any of " }

  <div id="crew-not-clear" class="callout is-danger" role="alert">
    <strong>
      <Icon name={icons.triangle_alert}/>
      "Get the crew clear before {any_of}{breaker_tags(breakers)} is closed"
    </strong>
    <p>"The hand-back wasn't undone, so they may still be working, with no lock on."</p>
    <button type="button" class="small screen-only" on.click={confirm_clear(closed.number)}>
      "Confirm that the crew is clear"
    </button>
  </div>
}

view Unlocking(closed: Permit) {
  breakers = closed.plan.booking.breakers
  advice = breakers.map(
    it => advice_on(it, store.work_on_site, doubts.crews_not_clear, unreadable.is_set_aside)
  )

  <div id="locks" class="callout" class.is-danger={advice.any(it => it.is_relied_on())}>
    <strong><Icon name={icons.lock_open}/>"This permit's locks are off"</strong>
    <ul aria-live="polite">
      for i, breaker in breakers key breaker {
        <li>
          match advice[i] {
            :free_to_close => { <b>{breaker.tag}</b> " is free to close." }
            :locked(holders) => {
              "Leave " <b>{breaker.tag}</b> " open for {references(holders)}."
            }
            :crew_not_clear(numbers) => {
              "Leave "
              <b>{breaker.tag}</b>
              " open until the crew of {references(numbers)} is confirmed clear."
            }
            :locks_unknown => {
              "Leave "
              <b>{breaker.tag}</b>
              " open, as the permits that couldn't be read may have a lock on it."
            }
          }
        </li>
      }
    </ul>
    <p class="muted">
      "Another permit may lock a breaker later, so go by the screen and not a printout."
    </p>
  </div>
}
