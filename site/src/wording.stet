// Phrases that several views use.
import ./irish_time
import ./rules/booking { Period }
import ./rules/consent { Clash }
import ./rules/locks { Surprise }
import ./rules/plant { Breaker, Customer, Rack }
import ./rules/supply { Loss }

pub fn reference(number: Int) -> Text { "WP-{number}" }

pub fn references(numbers: [Int]) -> Text { in_words(numbers.map(reference)) }

pub fn period_text(period: Period) -> Text {
  irish_time.span(period.start, period.end(), has_year: true)
}

pub fn breaker_tags(breakers: [Breaker]) -> Text { in_words(breakers.map(it => "{it.tag}")) }

pub fn customer_names(customers: [Customer]) -> Text { in_words(customers.map(it => "{it.label}")) }

pub fn rack_numbers(racks: [Rack]) -> Text {
  noun = if racks.size == 1 { "Rack" } else { "Racks" }
  "{noun} {in_words(racks.map(it => "{it.number}"))}"
}

pub fn worsening_text(racks: [Surprise], overdue: [Int]) -> Text {
  "The work can't start. {locks_text(racks, overdue)}"
}

const not_undone = "The closing can't be undone, so get its crew clear of the equipment."

pub fn relocking_text(racks: [Surprise], overdue: [Int]) -> Text {
  "{not_undone} {locks_text(racks, overdue)}"
}

pub fn clash_text(clash: Clash) -> Text {
  worst = Rack.all.filter_map(rack => {
    loss = try clash.losses.filter(it => it.rack == rack).map(it => it.loss).max_by(it => Int(it))
    Surprise { rack, loss }
  })

  "{not_undone} From {irish_time.day_and_clock(clash.first)}, {references(clash.numbers)} together "
    + "would take more than was accepted on them.{losses_text(worst)} To go on, the crew makes a new request."
}

pub fn unnamed_outage_text(racks: [Rack]) -> Text {
  "The closing wasn't undone. {rack_numbers(racks)} would now have no power, which the question didn't say. Press Undo closing to be asked again."
}

fn locks_text(racks: [Surprise], overdue: [Int]) -> Text {
  var text = "With the breakers that are locked now, it would take more than its exposures show "
    + "for this hour.{losses_text(racks)}"
  if not overdue.is_empty() {
    text.add(" {references(overdue)} {if overdue.size == 1 { "is" } else { "are" }} overdue.")
  }

  text
}

fn losses_text(racks: [Surprise]) -> Text {
  var text = ""
  for loss in Loss.all.reversed() {
    losing = racks.filter(it => it.loss == loss).map(it => it.rack)
    if losing.is_empty() { continue }
    text.add(" {rack_numbers(losing)} would have {loss.label.lower_ascii().replace(",", " and")}.")
  }

  text
}

pub fn in_words(items: [Text]) -> Text {
  if items.size < 2 { return items.join("") }
  "{items[..items.size - 1].join(", ")} and {items[items.size - 1]}"
}

expect breaker_tags([:a1]) == "A1"
expect breaker_tags([:a1, :b2, :t1]) == "A1, B2 and T1"

test "a refused start names each kind of loss, worst first, and every overdue permit" {
  racks = [Surprise { rack: :r102, loss: :both }, Surprise { rack: :r204, loss: :power }]
  expect worsening_text(racks, [1041, 1042]).ends_with(
    "hour. Rack 204 would have no power. Rack 102 would have one feed and no battery. WP-1041 and WP-1042 are overdue."
  )
}
