import ../rules/status { Status }

pub view StatusBadge(status: Status) {
  <span
    class="badge"
    class.danger={status is :sent_back | :overdue}
    class.warning={status == :submitted}
    class.success={status == :approved}
    class.primary={status == :in_progress}
  >
    {status.label}
  </span>
}
