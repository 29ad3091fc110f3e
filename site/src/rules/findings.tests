import ./helpers { booked }
import ./plant { Breaker }

fn row_one_clash() -> List<Finding> {
  findings_by_hour(booked(10, 14, [:b8]), [booked(11, 12, [:a8])])
}

test "each finding says whose work causes it" {
  found =
    row_one_clash().filter(it => it.start < 12).map(it => (it.start, it.racks, it.loss, it.cause))
  expect found == [
    (10, [:r102, :r103], :feed, :this_permit),
    (10, [:r104], :feed, :this_permit),
    (11, [:r102, :r103], :power, :together),
    (11, [:r101], :power, :other_work),
    (11, [:r104], :power, :together),
  ]
}

test "a stretch doesn't run across an hour that differs" {
  stretches = stretches_for(:carrig, row_one_clash()).map(it => (it.start, it.end, it.loss))
  expect stretches == [(10, 11, :feed), (11, 12, :power), (12, 14, :feed)]
}

test "a rack is counted once, by its worst hour" {
  totals = totals_of(findings_by_hour(booked(10, 14, [:b8, :b7]), [booked(11, 12, [:a8])]))
  expect totals
    == Totals { racks_without_power: 4, racks_without_backup: 4, customers: 3, hours: 4 }
}

type Soon = u8 where it < 6

test "a customer's stretches show just what they sign for" (
  customer: Customer,
  open: List<Breaker>,
  rest: List<(Soon, Breaker)>,
) {
  own = booked(0, 6, open[..min(open.size, 2)])
  others = rest.map(((start, breaker)) => booked(start, start + 2, [breaker]))

  var shown = List<Exposure>()
  for stretch in stretches_for(customer, findings_by_hour(own, others)) {
    for hour in stretch.start..stretch.end {
      shown.append(stretch.racks.map(rack => Exposure { hour, rack, loss: stretch.loss }))
    }
  }

  expect shown.sorted_by(it => (it.hour, it.rack.number))
    == exposure.of_customer(exposures_of(own, others), customer)
}
