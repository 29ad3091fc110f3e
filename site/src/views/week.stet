// The next seven days, with a bar for each permit's hours, to show where there's room.
import ../irish_time
import ../rules/permit { Permit }
import ../rules/status { status_of }
import ../wording { period_text, reference }

pub view Week(now: Int, permits: [Permit]) {
  <div class="week" role="group" aria-label="The next seven days">
    <div class="day">
      <strong>"Next 7 days"</strong>
      <div class="scale" aria-hidden="true">
        for hour in 0..24 by 3 { <span>{hour.zero_pad(2)}</span> }
      </div>
    </div>
    for ahead in 0..7 {
      date = irish_time.date_of(now).plus_days(ahead) else continue
      <Day hours={irish_time.hours_on(date)} now={now} permits={permits}/>
    }
  </div>
}

view Day(hours: [Int], now: Int, permits: [Permit]) {
  <div class="day">
    <span>{irish_time.day(hours[0])}</span>
    <div class="lanes">
      for shown in permits {
        period = shown.counted_period()
        booked = hours.filter(hour => period.has(hour)).map(irish_time.hour_of_day)
        first = booked.first() else continue
        last = booked.last() else continue
        status = status_of(shown, now)
        tag = shown.plan.equipment?.tag else ""
        <a
          href="?number={shown.number}"
          class={status.name}
          class.one-hour={first == last}
          style.grid-column="{first + 1} / {last + 2}"
          data-tip="{reference(shown.number)} · {status.label} · {period_text(period)}"
        >
          "{shown.number} "
          if first == last { <span class="sr-only">{tag}</span> } else { "{tag}" }
        </a>
      }
    </div>
  </div>
}
