// The equipment, the breakers that will be opened, and whether those make it safe.
import icons { Icon }
import text_search
import widgets/combobox { MultiSelect, Option }
import ../office
import ../rules/assessment { Assessment }
import ../rules/breaker_list { carry_over }
import ../rules/plant { Breaker, Equipment, sources }
import ../wording { breaker_tags }
import ./section { Section }

pub view IsolationSection(number: Int, equipment: Equipment?, assessed: Assessment) {
  <Section
    position={1}
    title="Equipment and isolation"
    is_done={equipment is not none and assessed.live_path is none}
  >
    <label>
      "Equipment to service"
      <select
        id="equipment"
        value={equipment}
        on.change={office.revise(number, plan => plan.equipment = value)}
      >
        <option value="">"Choose a unit…"</option>
        for it in Equipment.all if not sources.has(it) {
          <option value={it.name}>{it.label}</option>
        }
      </select>
    </label>
    <BreakerField number={number} listed={assessed.own.breakers}/>
    <div id="isolation" role="status" tabindex="-1">
      if equipment is some(serviced) {
        <Verdict number={number} serviced={serviced} assessed={assessed}/>
      }
    </div>
  </Section>
}

fn option_for(breaker: Breaker) -> Option {
  Option { value: breaker.name, label: "{breaker.tag} {breaker.label}" }
}

view BreakerField(number: Int, listed: [Breaker]) {
  var search = ""

  fn choose(chosen: [Option]) {
    breakers = Breaker.all.filter(breaker => chosen.any(it => it.value == breaker.name))
    shown = copy listed
    office.revise(number, plan => {
      plan.booking.breakers = carry_over(plan.booking.breakers, shown, breakers)
    })
  }

  <div class="labeled">
    <label for="breakers">"Breakers to open"</label>
    <MultiSelect
      id="breakers"
      chosen={listed.map(option_for)}
      options={Breaker.all.map(option_for).filter(it => text_search.contains(it.label, @search))}
      on.search={@search = value}
      on.change={choose(value)}
    />
  </div>
}

view Verdict(number: Int, serviced: Equipment, assessed: Assessment) {
  if assessed.live_path is some(path) {
    along = assessed.live_breakers()
    borrowed =
      along.filter(it => assessed.overlapping.any(other => other.plan.booking.breakers.has(it)))
    <div class="callout is-danger">
      <strong><Icon name={icons.zap}/>"{serviced.label} is still live"</strong>
      if along.last() is some(nearest) {
        <p>"Power can reach it from {path[0].label}, through {breaker_tags(along)}."</p>
        if not borrowed.is_empty() {
          <p>
            "Other work opens {breaker_tags(borrowed)}, but that crew may finish before you do."
          </p>
        }
        <button type="button" class="small" on.click={office.set_breaker(number, nearest, true)}>
          "Open {nearest.tag}"
        </button>
      }
    </div>
  } else {
    <div class="callout is-safe">
      <strong><Icon name={icons.lock}/>"{serviced.label} is isolated"</strong>
      <p>"No feed or battery has a path to it, in either direction."</p>
    </div>
  }
}
