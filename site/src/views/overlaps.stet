// The approved permits that a permit is judged together with, in all of its hours.
import icons { Icon }
import ../irish_time
import ../rules/assessment { Assessment }
import ../wording { breaker_tags, reference }

// `children` is drawn only if there are some.
pub view Overlaps(assessed: Assessment, children: view()) {
  if assessed.overlapping.is_empty() {
    <p class="callout">"No other approved work shares these hours."</p>
    return
  }

  <div id="other-work" class="callout is-warning">
    <strong>
      <Icon name={icons.layers}/>
      "Judged together with {assessed.overlapping.size.with_noun("approved permit", "approved permits")}"
    </strong>
    for other in assessed.overlapping {
      theirs = other.counted_booking()
      <p>
        <a href="?number={other.number}">{reference(other.number)}</a>
        " opens {breaker_tags(theirs.breakers)} on {irish_time.span(theirs.period.start, theirs.period.end())}."
      </p>
    }
    children()
  </div>
}
