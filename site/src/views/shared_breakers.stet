// The warning on a permit whose breakers another crew relies on too.
import icons { Icon }
import ../rules/permit { Permit }
import ../rules/sharing { Sharing, sharings_of }
import ../store
import ../wording { breaker_tags, period_text, reference, references }

pub view SharedBreakers(shown: Permit) {
  sharings = sharings_of(shown, store.book.approved)

  if sharings.is_empty() { return }

  <div id="shared-breakers" class="callout is-danger" role="alert">
    <strong><Icon name={icons.triangle_alert}/>"Breakers shared with another crew"</strong>
    for other in sharings {
      them = if other.breakers.size == 1 { "it" } else { "them" }
      <p>
        <a href="?number={other.number}">{reference(other.number)}</a>
        " also relies on "
        <b>{breaker_tags(other.breakers)}</b>
        ", on {period_text(other.period)}. "
        <b>"Neither crew may close {them} while the other's lock is on."</b>
      </p>
    }
    if shown.stage == :submitted { <p>{reminder_for(sharings)}</p> }
  </div>
}

fn reminder_for(sharings: [Sharing]) -> Text {
  (crews, copies) = if sharings.size == 1 { ("crew", "copy") } else { ("crews", "copies") }
  permits = references(sharings.map(it => it.number))
  "Site engineer: if you approve this, inform the {crews} of {permits}, "
    + "whose printed {copies} won't have this warning."
}
