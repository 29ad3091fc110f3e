// The diagram, the hours that it can show, and the key to their colors.
import extra/zoomable { Zoomable }
import ../irish_time
import ../office
import ../rules/assessment { Assessment }
import ../rules/locks { locked_breakers, locks_on }
import ../rules/permit { Permit }
import ../rules/supply { Loss }
import ../store
import ../wording { reference }
import ./diagram { Diagram }
import ./timeline { Timeline }

pub view SitePanel(shown: Permit, assessed: Assessment) {
  var picked: Int? = none
  live hour = if @picked is some(it) and assessed.own.period.has(it) {
    it
  } else {
    assessed.worst()?.hour else assessed.own.period.start
  }

  live open = assessed.open_in(@hour)
  live is_editable = shown.stage is :draft(_)

  <section class="site-panel dark" aria-label="The site">
    <header>
      <h2>"The site on {irish_time.span(@hour, @hour + 1)}"</h2>
      <p>
        if @is_editable { "Click a breaker, or pick an hour below" } else { "Pick an hour below" }
      </p>
    </header>
    <Zoomable label="Site diagram" most={4.0}>
      <Diagram
        open={@open}
        own={assessed.own.breakers}
        serviced={shown.plan.equipment}
        live_path={assessed.live_path}
        is_editable={@is_editable}
        on.flip={office.set_breaker(shown.number, value, not assessed.own.breakers.has(value))}
      />
    </Zoomable>
    <Timeline assessed={assessed} shown_hour={@hour} on.pick={@picked = value}/>
    <Legend>
      <li><i class="own"></i>"This permit"</li>
      <li><i class="other"></i>"Other work"</li>
    </Legend>
  </section>
}

// The site as the locks have it, whatever is booked.
pub view SiteNow() {
  live locked = locked_breakers(store.work_on_site)

  <section id="site-now" class="site-panel dark" aria-label="The site now">
    <header>
      <h2>"The site now"</h2>
      <p>"As the locks have it, whatever is booked"</p>
    </header>
    <ul class="locks" aria-label="Locked breakers">
      if @locked.is_empty() { <li>"There are no locks on any breaker."</li> }
      for it in locks_on(@locked, store.work_on_site) {
        <li>
          <b>{it.breaker.tag}</b>
          " is locked for "
          for i, number in it.holders key number {
            if i > 0 { ", " }
            <a href="?number={number}">{reference(number)}</a>
          }
        </li>
      }
    </ul>
    <Zoomable label="Site diagram" most={4.0}><Diagram open={@locked} own={@locked}/></Zoomable>
    <Legend><li><i class="own"></i>"Locked open"</li></Legend>
  </section>
}

view Legend(children: view()) {
  <ul class="legend" aria-label="Key">
    for loss in Loss.all if loss != :nothing {
      <li><i class="loss-{loss.name}"></i>{loss.label}</li>
    }
    children()
    <li><i class="stray"></i>"Battery or backfeed"</li>
  </ul>
}
