import ./helpers { booked, plan_for }

test "an empty request lists all that it lacks" {
  empty = Permit {
    number: 1,
    plan: Plan { job: Job { lead: " \u{a0}" }, booking: booked(9, 10, []) },
  }

  expect empty.obstacles([], 10)
    == [:no_title, :no_company, :no_lead, :start_has_passed, :no_equipment]
}

test "work may begin in the present hour" {
  request = Permit { number: 1, plan: plan_for(:pdu_1b, booked(9, 10, [:b8])) }
  expect request.obstacles([], 9) == [:unacknowledged([:carrig, :slaney])]
}

test "another permit's breaker doesn't isolate this one's equipment" {
  request = Permit { number: 1, plan: plan_for(:pdu_1b, booked(9, 10, [])) }
  expect request.obstacles([booked(0, 24, [:b8])], 0).has(:still_live(:pdu_1b))
}
