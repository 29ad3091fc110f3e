// Checks the rules against the site worked out by hand, with no graph and no search. This is what
// catches a slip in the tables that the claims take as given.
import json
import ./helpers { booked, plan_for, sign_all }
import ./isolation { live_path }
import ./plant { Breaker, Equipment, Rack }
import ./register { Register }
import ./supply { Loss, Supply }

// What one side's output board gets: power from its feed, and backup from its battery.
fn side(letter: Str, open: [Breaker]) -> (Bool, Bool) {
  closed = List.filled_by(7, n => not open.any(it => it.tag == "{letter}{n}"))
  has_mains = closed[1] and closed[2]
  has_ups = has_mains and closed[3] and closed[5]
  (has_ups or (has_mains and closed[6]), has_ups and closed[4])
}

fn plain_loss(rack: Rack, open: [Breaker]) -> Loss {
  (on_a, on_b) = match rack.number {
    101 => (not open.has(:a8), false)
    102..=104 => (not open.has(:a8), not open.has(:b8))
    201..=203 => (not open.has(:a9), not open.has(:b9))
    204 => (false, not open.has(:b9))
    else => (not (open.has(:a7) or open.has(:t1)), not (open.has(:b7) or open.has(:t1)))
  }

  (a, b) = (side("A", open), side("B", open))
  feeds = [on_a and a.0, on_b and b.0].count(it => it)
  has_battery = (on_a and a.1) or (on_b and b.1)
  if feeds == 0 { return :power }
  if feeds == 2 or rack.number is 101 | 204 {
    return if has_battery { :nothing } else { :battery }
  }

  if has_battery { :feed } else { :both }
}

test "every rack loses what the plain model says" (open: List<Breaker>) {
  traced = Supply(open)
  expect Rack.all.map(rack => traced.loss(rack)) == Rack.all.map(rack => plain_loss(rack, open))
}

const isolations: List<(Equipment, List<Breaker>)> = [
  (:transformer_a, [:a1, :a2]), (:transformer_b, [:b1, :b2]),
  (:main_board_a, [:a2, :a3, :a6]), (:main_board_b, [:b2, :b3, :b6]),
  (:ups_a, [:a3, :a4, :a5]), (:ups_b, [:b3, :b4, :b5]),
  (:output_board_a, [:a5, :a6, :a7]), (:output_board_b, [:b5, :b6, :b7]),
  (:pdu_1a, [:a8]), (:pdu_1b, [:b8]), (:pdu_2a, [:a9]), (:pdu_2b, [:b9]),
  (:transfer_switch, [:a7, :b7]), (:pdu_3, [:t1]),
]

test "each unit is isolated by its nearest breakers, and needs every one of them" {
  (equipment, open) = each(isolations)
  expect live_path(equipment, open) is none
  for forgotten in open {
    expect live_path(equipment, open.filter(it => it != forgotten)) is not none
  }
}

type Few = u8 where it < 4
type Isolation = u8 where it < 14
type Step = request(Isolation, Few) | approve(Few) | revoke(Few) | resubmit(Few)

fn take_step(edit book: Register, step: Step) {
  match step {
    :request(choice, start) => {
      (equipment, open) = isolations[choice]
      submit(edit book, book.begin(plan_for(equipment, booked(start, start + 2, open))))
    }
    :approve(which) => book.approve(1041 + Int(which), "Niamh", 0)
    :revoke(which) => book.revoke(1041 + Int(which), 0)
    :resubmit(which) => submit(edit book, 1041 + Int(which))
  }
}

fn submit(edit book: Register, number: Int) {
  sign_all(edit book, number)
  book.finish(number, 0)
}

test "after any steps, every approved loss was accepted, and the register reads back" (
  steps: List<Step>,
) {
  set_time_limit(120s)
  var book = Register()
  for step in steps {
    take_step(edit book, step) catch :moved_on {}
  }

  for hour in 0..6 {
    in_force = book.approved.permits.filter(it => it.plan.booking.period.has(hour))
    open = in_force.flat_map(it => it.plan.booking.breakers)
    for rack in Rack.all {
      loss = plain_loss(rack, open)
      accepted =
        in_force.flat_map(it => it.signatures.standing.get(rack.customer)?.accepted else [])
      expect loss == :nothing
        or accepted.any(it => it.hour == hour and it.rack == rack and loss.is_within(it.loss))
    }
  }

  expect json.try_decode<Register>(json.encode(book)) == book
}
