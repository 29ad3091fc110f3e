// What happens on site once a permit is approved, and what to do with its breakers.
import icons { Icon }
import widgets/dialog
import ../clock
import ../doubts
import ../irish_time
import ../office
import ../rules/locks { earlier_locks }
import ../rules/outage { dark_racks, other_work }
import ../rules/permit { Permit }
import ../rules/unlocking { advice_on }
import ../store
import ../unreadable
import ../wording { breaker_tags, rack_numbers, reference, references }
import ./decision { is_filled }

pub view OnSite(shown: Permit) {
  period = shown.plan.booking.period

  match shown.stage {
    :approved(_) if clock.now < period.start => <p id="on-site" class="callout screen-only">
      "It can be started from {irish_time.day_and_clock(period.start)}."
    </p>
    :approved(_) if period.has(clock.now) => <StartForm due={shown}/>
    :approved(_) => <p id="on-site" class="callout">
      "Its hours ended before it was started, so it can't be started or closed."
    </p>
    :started(_, _, _) => {
      <Locking started={shown}/>
      <HandBackForm started={shown}/>
    }
    :handed_back(_, _, _) => {
      if doubts.crews_not_clear.any(it => it.number == shown.number) {
        <CrewNotClear closed={shown}/>
      }
      <Unlocking closed={shown}/>
    }
    else => {}
  }

  if shown.is_closed() and clock.now < period.end() { <UndoForm closed={shown}/> }
}

fn is_named(engineer: Str) -> Bool { is_filled(engineer, "engineer", "Enter your name first.") }

view EngineerField(edit name: Text) {
  <label>"Site engineer" <input id="engineer" placeholder="Your name" value={edit @name}/></label>
}

action confirm_starting(seen: Permit, engineer: Text) {
  skip if running

  if not is_named(engineer) { return }
  question = "Start {reference(seen.number)}?"
  detail =
    "It will have a lock on {breaker_tags(seen.plan.booking.breakers)} until it's handed back."
  if await dialog.confirm(question, detail: detail, accept: "Start") {
    office.take_step(:start, seen, engineer, [])
    Window.focus("heading")
  }
}

action confirm_unused(seen: Permit, engineer: Text) {
  skip if running

  if not is_named(engineer) { return }
  question = "Close {reference(seen.number)} as unused?"
  detail = "Confirm that its crew opened nothing. It can't then be started, unless that's undone."
  if await dialog.confirm(question, detail: detail, accept: "The crew opened nothing") {
    office.take_step(:close_unused, seen, engineer, [])
    Window.focus("heading")
  }
}

view StartForm(due: Permit) {
  var engineer = ""

  <section class="card stack screen-only" aria-label="Starting the work">
    <EngineerField name={edit @engineer}/>
    <div class="row">
      <button type="button" class="primary" on.click={confirm_starting(due, @engineer)}>
        "Start work"
      </button>
      <button type="button" class="ghost end" on.click={confirm_unused(due, @engineer)}>
        "Close as unused"
      </button>
    </div>
  </section>
}

view Locking(started: Permit) {
  <div id="locks" class="callout is-warning">
    <strong><Icon name={icons.lock}/>"This permit's locks"</strong>
    <ul>
      for it in earlier_locks(started, store.work_on_site) {
        <li>
          if it.holders.is_empty() {
            "Open and lock " <b>{it.breaker.tag}</b> "."
          } else {
            <b>{it.breaker.tag}</b>
            " is already locked for {references(it.holders)}, and only needs this permit's lock too."
          }
        </li>
      }
    </ul>
  </div>
}

action confirm_handing_back(seen: Permit, engineer: Text) {
  skip if running

  if not is_named(engineer) { return }
  question = "Hand back {reference(seen.number)}?"
  detail = "Confirm that its crew is clear. Its locks then come off."
  if await dialog.confirm(question, detail: detail, accept: "The crew is clear") {
    office.take_step(:hand_back, seen, engineer, [])
    Window.focus("heading")
  }
}

view HandBackForm(started: Permit) {
  var engineer = ""

  <section class="card stack screen-only" aria-label="Handing back">
    <EngineerField name={edit @engineer}/>
    <div class="row">
      <button type="button" class="primary" on.click={confirm_handing_back(started, @engineer)}>
        "Hand back"
      </button>
    </div>
  </section>
}

action confirm_clear(number: Int) {
  skip if running

  question = "Is the crew of {reference(number)} clear?"
  detail = "Confirm that nobody is still working under it."
  if await dialog.confirm(question, detail: detail, accept: "The crew is clear") {
    doubts.confirm_crew_clear(number)
    Window.focus("heading")
  }
}

view CrewNotClear(closed: Permit) {
  breakers = closed.plan.booking.breakers
  any_of = if breakers.size == 1 { "" } else { "any of " }

  <div id="crew-not-clear" class="callout is-danger" role="alert">
    <strong>
      <Icon name={icons.triangle_alert}/>
      "Get the crew clear before {any_of}{breaker_tags(breakers)} is closed"
    </strong>
    <p>"The hand-back wasn't undone, so they may still be working, with no lock on."</p>
    <button type="button" class="small screen-only" on.click={confirm_clear(closed.number)}>
      "Confirm that the crew is clear"
    </button>
  </div>
}

view Unlocking(closed: Permit) {
  advised = closed.plan.booking.breakers.map(breaker => {
    (breaker, advice_on(breaker, store.work_on_site, doubts.crews_not_clear, unreadable.is_set_aside))
  })

  <div id="locks" class="callout" class.is-danger={advised.any(((_, it)) => it.is_relied_on())}>
    <strong><Icon name={icons.lock_open}/>"This permit's locks are off"</strong>
    <ul aria-live="polite">
      for (breaker, advice) in advised key breaker {
        <li>
          match advice {
            :free_to_close => { <b>{breaker.tag}</b> " is free to close." }
            :locked(holders) => { "Leave " <b>{breaker.tag}</b> " open for {references(holders)}." }
            :crew_not_clear(numbers) => {
              "Leave "
              <b>{breaker.tag}</b>
              " open until the crew of {references(numbers)} is confirmed clear."
            }
            :locks_unknown => {
              "Leave "
              <b>{breaker.tag}</b>
              " open, as the permits that couldn't be read may have a lock on it."
            }
          }
        </li>
      }
    </ul>
    <p class="muted">
      "Another permit may lock a breaker later, so go by the screen and not a printout."
    </p>
  </div>
}

action confirm_undoing(seen: Permit, engineer: Text) {
  skip if running

  if not is_named(engineer) { return }
  question = "Undo the closing of {reference(seen.number)}?"
  outcome = if seen.stage is :handed_back(_, _, _) {
    "It will be In progress again, with a lock on {breaker_tags(seen.plan.booking.breakers)}"
  } else {
    "It will be Approved again"
  }

  var detail = "{outcome}, and count for all its booked hours. "
    + "If a request's exposure grows, its customers must acknowledge again."
  now = clock.present_hour()
  dark = dark_racks(seen, store.work_on_site, now)
  if not dark.is_empty() {
    detail.add(" {rack_numbers(dark)} would have no power in the hours that are left.")
  }

  others = other_work(seen, store.work_on_site, now)
  if not others.is_empty() {
    hours = if dark.is_empty() { "the hours that are left" } else { "those hours" }
    detail.add(" The other approved work in {hours} is {references(others)}.")
  }

  is_outage = not dark.is_empty()
  if await dialog.confirm(question, detail: detail, accept: "Undo", is_destructive: is_outage) {
    office.take_step(:undo, seen, engineer, dark)
    Window.focus("heading")
  }
}

view UndoForm(closed: Permit) {
  var engineer = ""

  <section class="card stack screen-only" aria-label="Undoing the closing">
    <EngineerField name={edit @engineer}/>
    <div class="row">
      <button type="button" on.click={confirm_undoing(closed, @engineer)}>"Undo closing"</button>
      <small class="muted">
        "Until {irish_time.day_and_clock(closed.plan.booking.period.end())}"
      </small>
    </div>
  </section>
}
