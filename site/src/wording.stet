// Phrases that several views use.
import ./irish_time
import ./rules/booking { Period }
import ./rules/plant { Breaker, Customer, Rack }

pub fn reference(number: Int) -> Text { "WP-{number}" }

pub fn references(numbers: [Int]) -> Text { in_words(numbers.map(reference)) }

pub fn period_text(period: Period) -> Text {
  irish_time.span(period.start, period.end(), has_year: true)
}

pub fn breaker_tags(breakers: [Breaker]) -> Text { in_words(breakers.map(it => "{it.tag}")) }

pub fn customer_names(customers: [Customer]) -> Text { in_words(customers.map(it => "{it.label}")) }

pub fn rack_numbers(racks: [Rack]) -> Text {
  noun = if racks.size == 1 { "Rack" } else { "Racks" }
  "{noun} {in_words(racks.map(it => "{it.number}"))}"
}

fn in_words(items: [Text]) -> Text {
  if items.size < 2 { return items.join("") }
  "{items[..items.size - 1].join(", ")} and {items[items.size - 1]}"
}

expect breaker_tags([:a1]) == "A1"
expect breaker_tags([:a1, :b2, :t1]) == "A1, B2 and T1"
