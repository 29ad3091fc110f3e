// The diagram, the hours that it can show, and the key to their colors.
import extra/zoomable { Zoomable }
import ../irish_time
import ../office
import ../rules/assessment { Assessment }
import ../rules/permit { Permit }
import ../rules/supply { Loss }
import ./diagram { Diagram }
import ./timeline { Timeline }

pub view SitePanel(shown: Permit, assessed: Assessment) {
  var picked: Int? = none
  live hour = if @picked is some(it) and assessed.own.period.has(it) {
    it
  } else {
    assessed.worst()?.hour else assessed.own.period.start
  }

  live is_editable = shown.stage is :draft(_)

  <section class="site-panel dark" aria-label="The site">
    <header>
      <h2>"The site on {irish_time.span(@hour, @hour + 1)}"</h2>
      <p>
        if @is_editable { "Click a breaker, or pick an hour below" } else { "Pick an hour below" }
      </p>
    </header>
    <Zoomable label="Site diagram" most={4.0}>
      <Diagram
        assessed={assessed}
        hour={@hour}
        serviced={shown.plan.equipment}
        is_editable={@is_editable}
        on.flip={office.set_breaker(shown.number, value, not assessed.own.breakers.has(value))}
      />
    </Zoomable>
    <Timeline assessed={assessed} shown_hour={@hour} on.pick={@picked = value}/>
    <Legend/>
  </section>
}

view Legend() {
  <ul class="legend" aria-label="Key">
    for loss in Loss.all if loss != :nothing {
      <li><i class="loss-{loss.name}"></i>{loss.label}</li>
    }
    <li><i class="own"></i>"This permit"</li>
    <li><i class="other"></i>"Other work"</li>
    <li><i class="stray"></i>"Battery or backfeed"</li>
  </ul>
}
