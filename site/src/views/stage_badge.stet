import ../rules/permit { Stage }

pub table stage_label(stage: Stage) -> Str {
  :draft(none)    => "Draft"
  :draft(some(_)) => "Sent back"
  :submitted      => "Awaiting review"
  else            => "Approved"
}

pub view StageBadge(stage: Stage) {
  <span
    class="badge"
    class.danger={stage is :draft(some(_))}
    class.warning={stage == :submitted}
    class.success={stage.was_approved()}
  >
    {stage_label(stage)}
  </span>
}
