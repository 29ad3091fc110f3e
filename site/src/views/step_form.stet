// The form in which the engineer takes a step on site. Each step needs a name and a yes.
import widgets/dialog
import ../clock
import ../office
import ../rules/outage { dark_racks, other_work }
import ../rules/permit { Act, Permit }
import ../rules/plant { Rack }
import ../store
import ../wording { breaker_tags, rack_numbers, reference, references }
import ./required { EngineerField, require_engineer }

// It has a button for each of `acts`, and then `children`.
pub view StepForm(label: Str, shown: Permit, acts: [Act], children: view()) {
  var engineer = ""

  <section class="card stack screen-only" aria-label={label}>
    <EngineerField name={edit @engineer}/>
    <div class="row">
      for act in acts {
        <button
          type="button"
          class.primary={act is :start | :hand_back}
          class.ghost={act == :close_unused}
          class.end={act == :close_unused}
          on.click={confirm_step(act, shown, @engineer)}
        >
          {button_for(act)}
        </button>
      }
      children()
    </div>
  </section>
}

table button_for(act: Act) -> Str {
  :start        => "Start work"
  :hand_back    => "Hand back"
  :close_unused => "Close as unused"
  :undo         => "Undo closing"
}

action confirm_step(act: Act, seen: Permit, engineer: Text) {
  skip if running

  if not require_engineer(engineer) { return }
  asked = question_for(act, seen)
  is_sure = await dialog.confirm(
    asked.title,
    detail: asked.detail,
    accept: asked.accept,
    is_destructive: not asked.dark.is_empty(),
  )

  if is_sure {
    office.take_step(act, seen, engineer, asked.dark)
    Window.focus("heading")
  }
}

// `dark` has the racks that `detail` says would have no power.
data Question { title: Text, detail: Text, accept: Text, dark: List<Rack> = [] }

fn question_for(act: Act, seen: Permit) -> Question {
  match act {
    :start => Question {
      title: "Start {reference(seen.number)}?",
      detail: "It will have a lock on {breaker_tags(seen.plan.booking.breakers)} until it's handed back.",
      accept: "Start",
    }
    :hand_back => Question {
      title: "Hand back {reference(seen.number)}?",
      detail: "Confirm that its crew is clear. Its locks then come off.",
      accept: "The crew is clear",
    }
    :close_unused => Question {
      title: "Close {reference(seen.number)} as unused?",
      detail: "Confirm that its crew opened nothing. It can't then be started, unless that's undone.",
      accept: "The crew opened nothing",
    }
    :undo => undoing_question(seen, clock.present_hour())
  }
}

fn undoing_question(closed: Permit, now: Int) -> Question {
  outcome = if closed.is_handed_back() {
    "It will be In progress again, with a lock on {breaker_tags(closed.plan.booking.breakers)}"
  } else {
    "It will be Approved again"
  }

  var detail = "{outcome}, and count for all its booked hours. "
    + "If a request's exposure grows, its customers must acknowledge again."
  dark = dark_racks(closed, store.work_on_site, now)
  if not dark.is_empty() {
    detail.add(" {rack_numbers(dark)} would have no power in the hours that are left.")
  }

  others = other_work(closed, store.work_on_site, now)
  if not others.is_empty() {
    hours = if dark.is_empty() { "the hours that are left" } else { "those hours" }
    detail.add(" The other approved work in {hours} is {references(others)}.")
  }

  Question {
    title: "Undo the closing of {reference(closed.number)}?",
    detail,
    accept: "Undo",
    dark,
  }
}
