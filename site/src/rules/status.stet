// Where a permit stands, which depends on the hour as well as on its stage.
import ./permit { Permit }

pub table Status | label: Str {
  draft          | "Draft"
  sent_back      | "Sent back"
  submitted      | "Awaiting review"
  approved       | "Approved"
  in_progress    | "In progress"
  overdue        | "Overdue"
  closed         | "Closed"
  expired        | "Expired"
}

pub fn status_of(shown: Permit, now: Int) -> Status {
  // No hour makes a permit that holds locks look finished.
  claim (result is :in_progress | :overdue) == shown.holds_locks()
  claim (result == :overdue) == shown.is_overdue(now)

  has_ended = shown.plan.booking.period.end() <= now
  match shown.stage {
    :draft(none) => :draft
    :draft(some(_)) => :sent_back
    :submitted => :submitted
    :approved(_) => if has_ended { :expired } else { :approved }
    :started(_, _, _) => if has_ended { :overdue } else { :in_progress }
    :handed_back(_, _, _) | :unused(_, _) => :closed
  }
}
