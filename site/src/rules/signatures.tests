import ./exposure { of_customer }
import ./helpers { booked }

fn signed_by_all(own: Booking) -> Signatures {
  var signatures = Signatures {}
  for customer in signatures.missing(own, []) {
    accepted = of_customer(exposures_of(own, []), customer)
    expect signatures.add(customer, Acknowledgment { signer: "Orla", accepted }, own, [])
  }

  signatures
}

// Carrig and Slaney have signed for row 1 to be on one feed from 10 to 14.
fn standing_after(own: Booking, others: [Booking] = []) -> List<Customer> {
  var signatures = signed_by_all(booked(10, 14, [:b8]))
  signatures.clear_outgrown(own, others)
  signatures.standing.keys()
}

test "longer hours, or other hours, clear an acknowledgment" {
  expect standing_after(booked(10, 15, [:b8])).is_empty()
  expect standing_after(booked(9, 11, [:b8])).is_empty()
}

test "fewer hours or fewer breakers clear nothing" {
  expect standing_after(booked(11, 13, [:b8])) == [:carrig, :slaney]
  expect standing_after(booked(10, 14, [])) == [:carrig, :slaney]
}

test "another breaker clears only the customers whom it exposes further" {
  expect standing_after(booked(10, 14, [:b8, :b7])) == [:carrig]
  expect standing_after(booked(10, 14, [:b8, :b9])) == [:carrig, :slaney]
}

test "other work clears an acknowledgment only if it's in the same hours" {
  expect standing_after(booked(10, 14, [:b8]), others: [booked(13, 15, [:a8])]).is_empty()
  expect standing_after(booked(10, 14, [:b8]), others: [booked(14, 15, [:a8])]).size == 2
}

test "undoing a change doesn't bring back what it cleared" {
  var signatures = signed_by_all(booked(10, 14, [:b8]))
  signatures.clear_outgrown(booked(10, 15, [:b8]), [])
  signatures.clear_outgrown(booked(10, 14, [:b8]), [])
  expect signatures.missing(booked(10, 14, [:b8]), []) == [:carrig, :slaney]
  expect signatures.cleared.keys() == [:carrig, :slaney]
}

test "a customer who was shown an older, smaller exposure can't sign for it" {
  var signatures = Signatures {}
  stale = Acknowledgment { signer: "Orla", accepted: exposures_of(booked(10, 12, [:b8]), []) }
  expect not signatures.add(:carrig, stale, booked(10, 14, [:b8]), [])
  expect signatures.standing.is_empty()
}
