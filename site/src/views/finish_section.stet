// What a request still lacks, and the button that hands it to the site engineer.
import router
import widgets/dialog
import ../clock
import ../office
import ../rules/permit { Obstacle, Permit }
import ../store
import ../wording { customer_names, reference }
import ./section { Section }

fn advice_for(obstacle: Obstacle) -> Text {
  match obstacle {
    :no_title => "Say what work will be done"
    :no_company => "Name the company"
    :no_lead => "Name the person in charge"
    :start_has_passed => "Choose a start that hasn't passed"
    :no_equipment => "Choose the equipment"
    :still_live(equipment) => "Isolate {equipment.label}"
    :unacknowledged(customers) => "Get acknowledgment from {customer_names(customers)}"
  }
}

// The id of the field where the obstacle is put right.
fn field_for(obstacle: Obstacle) -> Text {
  match obstacle {
    :no_title => "title"
    :no_company => "company"
    :no_lead => "lead"
    :start_has_passed => "date"
    :no_equipment => "equipment"
    :still_live(_) => "isolation"
    :unacknowledged(customers) => "signer-{customers[0].name}"
  }
}

action confirm_discarding(number: Int) {
  skip if running

  question = "Discard {reference(number)}?"
  is_sure = await dialog.confirm(question, accept: "Discard", is_destructive: true)
  if is_sure and office.discard(number) { router.replace("/?all=true") }
}

pub view FinishSection(draft: Permit) {
  live obstacles = draft.obstacles(store.book.approved.bookings(), clock.now)

  <Section position={5} title="Finish" is_done={false}>
    if @obstacles.is_empty() {
      <p class="callout is-safe">
        "It's ready. The site engineer will get its exposures, hour by hour."
      </p>
    } else {
      <div class="callout">
        <strong>"Before it can go to the site engineer"</strong>
        <ul id="obstacles">
          for i, obstacle in @obstacles key i {
            <li>
              <button type="button" class="link" on.click={Window.focus(field_for(obstacle))}>
                {advice_for(obstacle)}
              </button>
            </li>
          }
        </ul>
      </div>
    }
    <div class="row">
      <button
        type="button"
        class="primary"
        disabled={not @obstacles.is_empty()}
        on.click={if office.finish(draft.number) { Window.focus("heading") }}
      >
        "Finish request"
      </button>
      <button type="button" class="ghost end" on.click={confirm_discarding(draft.number)}>
        "Discard draft"
      </button>
    </div>
  </Section>
}
