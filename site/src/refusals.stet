// What the page says when the register refuses a change.
import widgets/toasts
import ./irish_time
import ./rules/consent { Clash }
import ./rules/locks { Worsening }
import ./rules/plant { Rack }
import ./rules/register { Refusal }
import ./rules/supply { Loss, RackLoss }
import ./wording { rack_numbers, references }

pub fn explain(refusal: Refusal) {
  duration = if refusal is :would_worsen(_)
      | :cannot_relock(_)
      | :would_clash(_)
      | :outage_grew(_) {
    30s
  } else {
    5s
  }

  toasts.show(explanation(refusal), kind: :error, duration: duration)
}

pub fn explanation(refusal: Refusal) -> Text {
  match refusal {
    :moved_on => "That permit has changed since you last saw it."
    :incomplete => "The request isn't ready to finish."
    :unnamed => "Enter your name first."
    :exposure_grew => "The exposure has just grown. Read it again before you acknowledge it."
    :not_yet_begun => "The work period hasn't begun yet."
    :already_begun => "The work period has already begun, so the permit can't be revoked."
    :already_ended => "The work period has already ended."
    :would_worsen(worsening) => worsening_text(worsening)
    :cannot_relock(worsening) => relocking_text(worsening)
    :would_clash(clash) => clash_text(clash)
    :outage_grew(racks) => unnamed_outage_text(racks)
  }
}

fn worsening_text(worsening: Worsening) -> Text { "The work can't start. {locks_text(worsening)}" }

const not_undone = "The closing can't be undone, so get its crew clear of the equipment."

fn relocking_text(worsening: Worsening) -> Text { "{not_undone} {locks_text(worsening)}" }

fn clash_text(clash: Clash) -> Text {
  worst = Rack.all.filter_map(rack => {
    loss = try clash.losses.filter(it => it.rack == rack).map(it => it.loss).max_by(it => Int(it))
    RackLoss { rack, loss }
  })

  "{not_undone} From {irish_time.day_and_clock(clash.first)}, {references(clash.numbers)} together "
    + "would take more than was accepted on them.{losses_text(worst)} To go on, the crew makes a new request."
}

fn unnamed_outage_text(racks: [Rack]) -> Text {
  "The closing wasn't undone. {rack_numbers(racks)} would now have no power, which the question didn't say. Press Undo closing to be asked again."
}

fn locks_text(worsening: Worsening) -> Text {
  overdue = worsening.overdue
  var text = "With the breakers that are locked now, it would take more than its exposures show "
    + "for this hour.{losses_text(worsening.racks)}"
  if not overdue.is_empty() {
    text.add(" {references(overdue)} {if overdue.size == 1 { "is" } else { "are" }} overdue.")
  }

  text
}

fn losses_text(racks: [RackLoss]) -> Text {
  var text = ""
  for loss in Loss.all.reversed() {
    losing = racks.filter(it => it.loss == loss).map(it => it.rack)
    if losing.is_empty() { continue }
    text.add(" {rack_numbers(losing)} would have {loss.label.lower_ascii().replace(",", " and")}.")
  }

  text
}

test "a refused start names each kind of loss, worst first, and every overdue permit" {
  racks = [RackLoss { rack: :r102, loss: :both }, RackLoss { rack: :r204, loss: :power }]
  expect worsening_text(Worsening { racks, overdue: [1041, 1042] }).ends_with(
    "hour. Rack 204 would have no power. Rack 102 would have one feed and no battery. WP-1041 and WP-1042 are overdue."
  )
}
