// Checks the rules against the site worked out by hand, with no graph and no search. This is what
// catches a slip in the tables that the claims take as given.
import json
import ./assessment { Assessment }
import ./findings { Totals, totals_of }
import ./helpers { approve_plan, booked, plan_for, sign_all, signed_at }
import ./isolation { live_path }
import ./locks { earlier_locks, locked_breakers }
import ./outage { dark_racks, other_work }
import ./plant { Breaker, Equipment, Rack }
import ./register { Register }
import ./supply { Loss, Supply }

// What one side's output board gets: power from its feed, and backup from its battery.
fn side(letter: Str, open: [Breaker]) -> (Bool, Bool) {
  closed = List.filled_by(7, n => not open.any(it => it.tag == "{letter}{n}"))
  has_mains = closed[1] and closed[2]
  has_ups = has_mains and closed[3] and closed[5]
  (has_ups or (has_mains and closed[6]), has_ups and closed[4])
}

fn plain_loss(rack: Rack, open: [Breaker]) -> Loss {
  (on_a, on_b) = match rack.number {
    101 => (not open.has(:a8), false)
    102..=104 => (not open.has(:a8), not open.has(:b8))
    201..=203 => (not open.has(:a9), not open.has(:b9))
    204 => (false, not open.has(:b9))
    else => (not (open.has(:a7) or open.has(:t1)), not (open.has(:b7) or open.has(:t1)))
  }

  (a, b) = (side("A", open), side("B", open))
  feeds = [on_a and a.0, on_b and b.0].count(it => it)
  has_battery = (on_a and a.1) or (on_b and b.1)
  if feeds == 0 { return :power }
  if feeds == 2 or rack.number is 101 | 204 {
    return if has_battery { :nothing } else { :battery }
  }

  if has_battery { :feed } else { :both }
}

test "every rack loses what the plain model says" (open: List<Breaker>) {
  traced = Supply(open)
  expect Rack.all.map(rack => traced.loss(rack)) == Rack.all.map(rack => plain_loss(rack, open))
}

// Whether one side's transformer, main board, UPS and output board are live. The last three are
// joined in a ring, so power can go from one to another directly, or by way of the third.
fn live_on_side(letter: Str, open: [Breaker], is_backfed: Bool) -> List<Bool> {
  closed = List.filled_by(7, n => not open.any(it => it.tag == "{letter}{n}"))
  main_to_ups = closed[3] or (closed[5] and closed[6])
  ups_to_output = closed[5] or (closed[3] and closed[6])
  main_to_output = closed[6] or (closed[3] and closed[5])

  (has_mains, has_battery) = (closed[1] and closed[2], closed[4])
  main = has_mains or (has_battery and main_to_ups) or (is_backfed and main_to_output)
  ups = has_battery or (has_mains and main_to_ups) or (is_backfed and ups_to_output)
  output = is_backfed or (has_mains and main_to_output) or (has_battery and ups_to_output)
  [closed[1] or (closed[2] and main), main, ups, output]
}

fn plain_liveness(open: [Breaker]) -> List<(Equipment, Bool)> {
  (tied_a, tied_b) = (not open.has(:a7), not open.has(:b7))
  transfer =
    (tied_a and live_on_side("A", open, false)[3]) or (tied_b and live_on_side("B", open, false)[3])
  a = live_on_side("A", open, transfer and tied_a)
  b = live_on_side("B", open, transfer and tied_b)
  [
    (:transformer_a, a[0]), (:main_board_a, a[1]), (:ups_a, a[2]), (:output_board_a, a[3]),
    (:transformer_b, b[0]), (:main_board_b, b[1]), (:ups_b, b[2]), (:output_board_b, b[3]),
    (:pdu_1a, a[3] and not open.has(:a8)), (:pdu_2a, a[3] and not open.has(:a9)),
    (:pdu_1b, b[3] and not open.has(:b8)), (:pdu_2b, b[3] and not open.has(:b9)),
    (:transfer_switch, transfer), (:pdu_3, transfer and not open.has(:t1)),
  ]
}

test "equipment is live just when the plain model says" (open: List<Breaker>) {
  for (equipment, is_live) in plain_liveness(open) {
    expect (live_path(equipment, open) is not none) == is_live
  }
}

// Any unit can be isolated with three, and generated lists try only a few of these choices.
test "the site agrees with the plain model for every choice of up to three breakers" {
  set_time_limit(120s)
  var choices: List<List<Breaker>> = [[]]
  for breaker in Breaker.all {
    choices.append(choices.filter(it => it.size < 3).map(it => it + [breaker]))
  }

  for open in choices {
    traced = Supply(open)
    for rack in Rack.all { expect traced.loss(rack) == plain_loss(rack, open) }
    for (equipment, is_live) in plain_liveness(open) {
      expect (live_path(equipment, open) is not none) == is_live
    }
  }
}

const isolations: List<(Equipment, List<Breaker>)> = [
  (:transformer_a, [:a1, :a2]), (:transformer_b, [:b1, :b2]),
  (:main_board_a, [:a2, :a3, :a6]), (:main_board_b, [:b2, :b3, :b6]),
  (:ups_a, [:a3, :a4, :a5]), (:ups_b, [:b3, :b4, :b5]),
  (:output_board_a, [:a5, :a6, :a7]), (:output_board_b, [:b5, :b6, :b7]),
  (:pdu_1a, [:a8]), (:pdu_1b, [:b8]), (:pdu_2a, [:a9]), (:pdu_2b, [:b9]),
  (:transfer_switch, [:a7, :b7]), (:pdu_3, [:t1]),
]

test "each unit is isolated by its nearest breakers, and needs every one of them" {
  (equipment, open) = each(isolations)
  expect live_path(equipment, open) is none
  for forgotten in open {
    expect live_path(equipment, open.filter(it => it != forgotten)) is not none
  }
}

type Few = u8 where it < 4
type Isolation = u8 where it < 14

// What happens to permits in the office, before any work on site.
type Paperwork =
  | request(Isolation, Few)
  | approve(Few)
  | revoke(Few, hours_before_two: Few)
  | resubmit(Few)

fn do_paperwork(edit book: Register, paperwork: Paperwork) {
  match paperwork {
    :request(choice, start) => {
      (equipment, open) = isolations[choice]
      submit(edit book, book.begin(plan_for(equipment, booked(start, start + 2, open))))
    }
    :approve(which) => book.approve(1041 + Int(which), "Niamh", 0)
    :revoke(which, hours_before_two) => {
      (number, now) = (1041 + Int(which), 2 - Int(hours_before_two))
      if book.approved.permits.any(
        it => it.number == number and it.plan.booking.period.start <= now
      ) {
        expect book.revoke(number, now) fails :already_begun
      } else {
        book.revoke(number, now)
      }
    }
    :resubmit(which) => submit(edit book, 1041 + Int(which))
  }
}

fn submit(edit book: Register, number: Int) {
  sign_all(edit book, number)
  book.finish(number, 0)
}

test "after any paperwork, every approved loss was accepted, and the register reads back" (
  paperwork: List<Paperwork>,
) {
  set_time_limit(120s)
  var book = Register()
  for it in paperwork {
    do_paperwork(edit book, it) catch :moved_on {}
  }

  for hour in 0..6 {
    in_force = book.approved.permits.filter(it => it.plan.booking.period.has(hour))
    open = in_force.flat_map(it => it.plan.booking.breakers)
    for rack in Rack.all {
      loss = plain_loss(rack, open)
      accepted =
        in_force.flat_map(it => it.signatures.standing.get(rack.customer)?.accepted else [])
      expect loss == :nothing
        or accepted.any(it => it.hour == hour and it.rack == rack and loss.is_within(it.loss))
    }
  }

  expect json.try_decode<Register>(json.encode(book)) == book
}

type Jobs = List<(Isolation, Few, Bool)> where it.size <= 4

test "each permit's rows, timeline and totals are the plain model's, with no rack twice" (
  jobs: Jobs,
) {
  set_time_limit(120s)
  var book = Register()
  for i, (choice, start, is_approved) in jobs {
    do_paperwork(edit book, :request(choice, start))
    if is_approved { book.approve(1041 + i, "Niamh", 0) }
  }

  for shown in book.permits() {
    assessed = Assessment(shown, book.approved)
    own = shown.plan.booking
    var lost = List<(Int, Rack, Loss)>()
    for hour in own.period.start..own.period.start + 2 {
      in_force = jobs.filter(((_, start, is_approved)) => is_approved and start <= hour < start + 2)
      open = own.breakers + in_force.flat_map(((choice, _, _)) => isolations[choice].1)
      expect Set.of(assessed.open_in(hour)) == Set.of(open)

      for rack in Rack.all {
        loss = plain_loss(rack, open)
        rows = assessed.hourly.filter(it => it.start == hour and it.loss == loss)
        expect rows.sum(row => row.racks.count(it => it == rack)) == Int(loss != :nothing)
        expect assessed.loss_in(hour, rack) == loss
        if loss != :nothing { lost.push((hour, rack, loss)) }
      }
    }

    dark = Rack.all.count(rack => lost.any(it => it.1 == rack and it.2 == :power))
    expect totals_of(assessed.hourly) == Totals {
      racks_without_power: dark,
      racks_without_backup: Rack.all.count(rack => lost.any(it => it.1 == rack)) - dark,
      customers: Set.of(lost.map(it => it.1.customer)).size,
      hours: Set.of(lost.map(it => it.0)).size,
    }
  }
}

// A permit for two hours, as the engineer would keep it on paper. It counts until `end`.
// `accepted` has the breakers that its customers were shown as open, in each of its hours.
data Card {
  start: Int,
  end: Int,
  breakers: List<Breaker>,
  has_locks: Bool = false,
  is_closed: Bool = false,
  accepted: List<List<Breaker>> = [],
  record: List<(OnSite, Int)> = [],
}

type OnSite = start | hand_back | close_unused | undo
type Bookings = List<(Isolation, Few)> where 2 <= it.size <= 4

fn booked_in(hour: Int, cards: [Card]) -> List<Breaker> {
  cards.filter(it => it.start <= hour < it.end).flat_map(it => it.breakers)
}

fn locked_on(cards: [Card]) -> List<Breaker> {
  cards.filter(it => it.has_locks).flat_map(it => it.breakers)
}

fn is_safe_to_lock(card: Card, cards: [Card], hour: Int) -> Bool {
  locked = locked_on(cards)
  Rack.all.all(rack => {
    after = plain_loss(rack, locked + card.breakers)
    after == plain_loss(rack, locked) or after.is_within(plain_loss(rack, booked_in(hour, cards)))
  })
}

// Whichever of an hour's crews go ahead, each rack's loss was accepted on one of their permits.
fn is_all_accepted(hour: Int, cards: [Card]) -> Bool {
  var choices: List<List<Card>> = [[]]
  for card in cards.filter(it => it.start <= hour < it.end) {
    choices.append(choices.map(it => it + [card]))
  }

  choices[1..].all(crews => Rack.all.all(rack => {
    loss = plain_loss(rack, booked_in(hour, crews))
    crews.any(it => loss.is_within(plain_loss(rack, it.accepted[hour - it.start])))
  }))
}

// The racks that have no power in the hours that are left, or that lose it to the locks.
fn dark_on_paper(cards: [Card], which: Int, now: Int) -> List<Rack> {
  card = cards[which]
  hours = [card.start, card.start + 1].filter(it => it >= now)
  locked = locked_on(cards)
  Rack.all.filter(rack => {
    is_cut = card.record.any(it => it.0 == :start)
      and plain_loss(rack, locked) != :power
      and plain_loss(rack, locked + card.breakers) == :power
    is_cut or hours.any(hour => plain_loss(rack, card.breakers + booked_in(hour, cards)) == :power)
  })
}

// The question has just those racks and the other work, and leaving out any rack stops the undoing.
fn expect_question(take book: Register, cards: [Card], which: Int, now: u8, dark: [Rack]) {
  (card, closed) = (cards[which], copy book.approved.permits[which])
  hours = [card.start, card.start + 1].filter(it => it >= now)
  others = List
    .filled_by(cards.size, i => i)
    .filter(i => i != which and hours.any(hour => cards[i].start <= hour < cards[i].end))
  expect other_work(closed, book.approved, now) == others.map(i => 1041 + i)
  expect dark_racks(closed, book.approved, now) == dark
  for left_out in dark {
    expect not take_real_step(
      edit book,
      closed.number,
      :undo,
      now,
      dark.filter(it => it != left_out),
    )
  }
}

fn undo_on_paper(edit cards: List<Card>, which: Int, hour: Int) -> Bool {
  card = copy cards[which]
  if not card.is_closed or hour >= card.start + 2 { return false }

  has_locks = card.record.any(it => it.0 == :start)
  var undone = cards
  undone[which] = Card { ..card, end: card.start + 2, is_closed: false }
  if not is_all_accepted(card.start + 1, undone) { return false }
  if has_locks and not is_safe_to_lock(card, undone, hour) { return false }
  undone[which].has_locks = has_locks
  cards = undone
  true
}

// Returns whether the rules in README.md allow the step.
fn take_plain_step(edit cards: List<Card>, which: Int, step: OnSite, hour: Int) -> Bool {
  if step == :undo { return undo_on_paper(edit cards, which, hour) }

  card = copy cards[which]
  is_due = not card.has_locks and not card.is_closed and card.start <= hour < card.end
  if step == :start {
    is_safe = is_safe_to_lock(card, cards, hour)
    if is_due and is_safe { cards[which].has_locks = true }
    return is_due and is_safe
  }

  if not (if step == :hand_back { card.has_locks } else { is_due }) { return false }
  end = min(card.end, max(hour, card.start) + 1)
  cards[which] = Card { ..card, end, has_locks: false, is_closed: true }
  true
}

fn take_real_step(edit book: Register, number: Int, step: OnSite, hour: u8, named: [Rack]) -> Bool {
  {
    match step {
      :start => book.start(number, signed_at(hour))
      :hand_back => book.hand_back(number, signed_at(hour))
      :close_unused => book.close_unused(number, signed_at(hour))
      :undo => book.undo_closing(number, signed_at(hour), named)
    }
  } catch _ {
    return false
  }

  true
}

fn approve_both(edit book: Register, edit cards: List<Card>, choice: Isolation, start: Few) {
  (equipment, breakers) = isolations[choice]
  _ = approve_plan(edit book, plan_for(equipment, booked(start, start + 2, breakers)))
  accepted = List.filled_by(2, i => breakers + booked_in(Int(start) + i, cards))
  cards.push(Card { start, end: Int(start) + 2, breakers, accepted })
}

fn take_both(edit book: Register, edit cards: List<Card>, which: Int, step: OnSite, hour: u8) {
  dark = dark_on_paper(cards, which, hour)
  if step == :undo and cards[which].is_closed { expect_question(book, cards, which, hour, dark) }

  is_allowed = take_plain_step(edit cards, which, step, hour)
  if is_allowed { cards[which].record.push((step, hour)) }
  expect take_real_step(edit book, 1041 + which, step, hour, dark) == is_allowed
  expect Set.of(locked_breakers(book.approved)) == Set.of(locked_on(cards))

  // Some crew is told to open each locked breaker.
  told = book.approved.permits
    .filter(it => it.holds_locks())
    .flat_map(it => earlier_locks(it, book.approved))
  expect locked_on(cards)
    .all(breaker => told.any(it => it.breaker == breaker and it.holders.is_empty()))
}

// The hours come in any order, as they would from a clock that's put back.
test "starts, locks and counted hours are the plain model's" (
  jobs: Bookings,
  steps: List<(OnSite, Few, Few)>,
) {
  set_time_limit(120s)
  var book = Register(), cards = List<Card>()
  for (choice, start) in jobs { approve_both(edit book, edit cards, choice, start) }

  // Each crew then tries to start on time, among whatever locks the steps have left on.
  on_time = List.filled_by(jobs.size, i => (OnSite.start, Few(i), jobs[i].1))
  for (step, choice, hour) in steps + on_time {
    take_both(edit book, edit cards, Int(choice) % cards.size, step, hour)
  }

  expect_same(book, cards)
}

// Each job has up to two steps in its first hour, before the next is approved.
type Staggered = List<(Isolation, Bool, Few)> where 2 <= it.size <= 4

test "undoing is the plain model's, whatever was approved in the freed hours" (
  jobs: Staggered,
  steps: List<(OnSite, Few, Few)>,
) {
  set_time_limit(120s)
  var book = Register(), cards = List<Card>()
  openings: List<List<OnSite>> = [[:start, :hand_back], [:close_unused], [:start], []]
  for i, (choice, is_later, opening) in jobs {
    start = Few(Int(is_later))
    approve_both(edit book, edit cards, choice, start)
    for step in openings[opening] { take_both(edit book, edit cards, i, step, start) }
  }

  undoings = List.filled_by(jobs.size, i => (OnSite.undo, Few(i), Few(1)))
  for (step, choice, hour) in steps + undoings {
    take_both(edit book, edit cards, Int(choice) % cards.size, step, hour)
  }

  expect_same(book, cards)
}

fn expect_same(book: Register, cards: [Card]) {
  for i, card in cards {
    expect book.approved.permits[i].steps.map(it => (it.act.name, it.signoff.hour()))
      == card.record.map(it => (it.0.name, it.1))
    assessed = Assessment(book.approved.permits[i], book.approved)
    for hour in 0..6 {
      open = if card.start <= hour < card.end { booked_in(hour, cards) } else { List<Breaker>() }
      expect Rack.all.all(rack => assessed.loss_in(hour, rack) == plain_loss(rack, open))
    }
  }

  expect json.try_decode<Register>(json.encode(book)) == book
}
