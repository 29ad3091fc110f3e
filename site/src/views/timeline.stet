// A column for each hour of a permit, with a stripe for each rack. Pressing one picks that hour.
import ../irish_time
import ../rules/assessment { Assessment }
import ../rules/booking { Period }
import ../rules/plant { Customer, Rack }
import ../wording { breaker_tags, reference }

const most_labels = 12

pub view Timeline(assessed: Assessment, shown_hour: Int, on.pick: Int) {
  live other_periods = assessed.overlapping.map(it => it.counted_period())

  period = assessed.own.period

  <div class="timeline" role="group" aria-label="Hours of the work">
    <div class="names">
      <span></span>
      for other in assessed.overlapping {
        <a
          href="?number={other.number}"
          data-tip="Opens {breaker_tags(other.plan.booking.breakers)}"
        >
          "{reference(other.number)} · {other.plan.equipment?.tag else ""}"
        </a>
      }
      for customer in Customer.all { <span>{customer.label}</span> }
    </div>
    for hour in period.start..period.end() {
      is_labeled = (hour - period.start) % period.length.ceil_div(most_labels) == 0
      <button
        type="button"
        class="plain hour"
        aria-label={irish_time.day_and_clock(hour)}
        aria-pressed={hour == shown_hour}
        on.click={on.pick(hour)}
      >
        <span class="tick">
          if is_labeled { {irish_time.hour_of_day(hour).zero_pad(2)} }
        </span>
        <Stripes assessed={assessed} other_periods={@other_periods} hour={hour}/>
      </button>
    }
  </div>
}

view Stripes(assessed: Assessment, other_periods: [Period], hour: Int) {
  for i, other in other_periods key i {
    <span class="cell"><i class.other-work={other.has(hour)}></i></span>
  }
  for customer in Customer.all {
    <span class="cell">
      for rack in Rack.all if rack.customer == customer {
        loss = assessed.loss_in(hour, rack)
        <i class="loss-{loss.name}" data-tip="Rack {rack.number}: {loss.label}"></i>
      }
    </span>
  }
}
