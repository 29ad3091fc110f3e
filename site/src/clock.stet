// The present hour, by the device's clock.
import ./irish_time

// Views follow this. It can be a few seconds late, so a change is judged by `present_hour`.
pub var now = present_hour()

pub fn present_hour() -> Int { irish_time.hour_of(Clock.now()) }

task keep_time {
  loop {
    // A permit is overdue as soon as the hour turns.
    moment = Clock.now()
    await sleep(min(10s, irish_time.moment_of(irish_time.hour_of(moment) + 1) - moment))
    @now = present_hour()
  }
}
