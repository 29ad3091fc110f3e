// The next seven days, with a bar for each permit's hours, to show where there's room.
import time { Date }
import ../irish_time
import ../rules/permit { Permit }
import ../wording { period_text, reference }
import ./stage_badge { stage_label }

pub view Week(today: Date, permits: [Permit]) {
  <div class="week" role="group" aria-label="The next seven days">
    <div class="day">
      <strong>"Next 7 days"</strong>
      <div class="scale" aria-hidden="true">
        for hour in 0..24 by 3 { <span>{hour.zero_pad(2)}</span> }
      </div>
    </div>
    for ahead in 0..7 {
      date = today.plus_days(ahead) else continue
      <Day hours={irish_time.hours_on(date)} permits={permits}/>
    }
  </div>
}

view Day(hours: [Int], permits: [Permit]) {
  <div class="day">
    <span>{irish_time.day(hours[0])}</span>
    <div class="lanes">
      for shown in permits {
        period = shown.plan.booking.period
        booked = hours.filter(hour => period.has(hour)).map(irish_time.hour_of_day)
        first = booked.first() else continue
        last = booked.last() else continue
        <a
          href="?number={shown.number}"
          class.approved={shown.stage.was_approved()}
          class.submitted={shown.stage == :submitted}
          style.grid-column="{first + 1} / {last + 2}"
          data-tip="{reference(shown.number)} · {stage_label(shown.stage)} · {period_text(period)}"
        >
          "{shown.number} {shown.plan.equipment?.tag else ""}"
        </a>
      }
    </div>
  </div>
}
