import ./helpers { approve_plan, booked, plan_for }
import ./permit { Plan }
import ./register { Register }

// Approves these in turn, in a register that has no other work.
fn approved_together(plans: [Plan]) -> List<Permit> {
  var book = Register()
  for plan in plans { _ = approve_plan(edit book, plan) }
  book.approved.permits
}

const on_a8 = plan_for(:pdu_1a, booked(8, 12, [:a8]))
const on_b8 = plan_for(:pdu_1b, booked(11, 14, [:b8]))

fn outages_in(permits: [Permit]) -> List<(Int, Rack)> {
  unasked_losses(permits).filter(it => it.loss == :power).map(it => (it.hour, it.rack))
}

test "permits that were approved together leave nobody unasked, in either order" {
  permits = approved_together([on_a8, on_b8])
  expect unasked_losses(permits) == [] and unasked_losses(permits.reversed()) == []
  expect unasked_losses([]) == []
}

test "permits that were approved apart clash only where they add to each other's losses" {
  alone = approved_together([on_a8])
  expect outages_in(alone + approved_together([on_b8])) == [(11, :r102), (11, :r103), (11, :r104)]
  other_row = approved_together([plan_for(:pdu_2a, booked(8, 12, [:a9]))])
  expect unasked_losses(alone + other_row) == []
}

test "a third permit's acknowledgment doesn't cover what two others would cause without it" {
  permits = approved_together([on_a8]) + approved_together([on_b8, on_a8])
  expect outages_in(permits) == [(11, :r102), (11, :r103), (11, :r104)]
}
