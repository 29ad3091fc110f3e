// Permits whose breakers are still open, though exposures no longer count them.
import ../clock
import ../irish_time
import ../rules/locks { overdue_permits }
import ../store
import ../wording { breaker_tags, reference }

pub view OverdueNotice() {
  overdue = overdue_permits(store.work_on_site, clock.now)

  if overdue.is_empty() { return }

  <div id="overdue" class="alert danger" role="alert">
    <div>
      for late in overdue {
        booking = late.plan.booking
        <p>
          <a href="?number={late.number}">{reference(late.number)}</a>
          " is overdue, and still has "
          <b>{breaker_tags(booking.breakers)}</b>
          " open. Its hours ended on {irish_time.day_and_clock(booking.period.end())}."
        </p>
      }
      <p>"Exposures count only booked hours. To book more time, the crew makes a new request."</p>
    </div>
  </div>
}
