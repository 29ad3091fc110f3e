// When the breakers will be open, and what else is booked then.
import time { Date }
import ../clock
import ../irish_time
import ../office
import ../rules/assessment { Assessment }
import ../rules/booking { Period, max_length }
import ../rules/moving
import ../store
import ../wording { period_text }
import ./hours_list { Choice, HoursList }
import ./overlaps { Overlaps }
import ./section { Section }

pub view PeriodSection(number: Int, assessed: Assessment) {
  period = assessed.own.period

  <Section position={2} title="Work period" is_done={period.start >= clock.now}>
    <PeriodFields number={number} period={period}/>
    if period.start < clock.now { <p class="danger">"That start has already passed."</p> }
    <Overlaps assessed={assessed}>
      if period.next_clear_start(store.book.approved.bookings()) is some(start) {
        <button
          type="button"
          class="small"
          on.click={office.revise(number, plan => plan.booking.period.start = start)}
        >
          "Move clear of it, to {irish_time.day_and_clock(start)}"
        </button>
      }
    </Overlaps>
  </Section>
}

const lengths = List.filled_by(max_length, i => Choice {
  value: i + 1,
  label: (i + 1).with_noun("hour", "hours"),
})

fn starts_on(date: Date) -> List<Choice> {
  irish_time.hours_on(date).map(hour => Choice { value: hour, label: irish_time.clock(hour) })
}

view PeriodFields(number: Int, period: Period) {
  // The date has a var of its own, since it passes through the year 2 as someone types 2027.
  var date: Date? = irish_time.date_of(period.start)

  fn show_saved_date() { @date = irish_time.date_of(period.start) }

  task follow_the_period {
    restart on period.start

    show_saved_date()
  }

  fn move_to_date() {
    chosen = copy @date else return
    office.revise(number, plan => moving.move_to_date(edit plan.booking.period, chosen))
  }

  // Acting on each half-typed date would clear acknowledgments for days that nobody meant.
  action move_after_a_pause() {
    restart if running

    await sleep(700ms)
    move_to_date()
  }

  <div class="fields">
    <label>
      "Date"
      <input
        id="date"
        type="date"
        value={edit @date}
        on.change={move_after_a_pause()}
        on.blur={
          move_after_a_pause.stop()
          move_to_date()
          show_saved_date()
        }
      />
    </label>
    <HoursList
      id="start"
      label="Start"
      choices={starts_on(irish_time.date_of(period.start))}
      saved={period.start}
      on.choose={office.revise(
        number,
        plan => moving.move_to_hour(edit plan.booking.period, value),
      )}
    />
    <HoursList
      id="length"
      label="Length"
      choices={lengths}
      saved={period.length}
      on.choose={office.revise(number, plan => plan.booking.period.length = value)}
    />
  </div>
  <p id="period" class="muted">"{period_text(period)}, Irish time"</p>
}
