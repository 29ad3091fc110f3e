import json
import ./helpers { approve_plan, booked, plan_for, signed_at }
import ./permit { Signoff, Step }
import ./register { Refusal, Register }
import ./supply { Loss }

fn losing(loss: Loss, racks: [Rack]) -> List<RackLoss> {
  racks.map(rack => RackLoss { rack, loss })
}

test "a permit starts once, with a name, from its first hour until its last is over" {
  var book = Register()
  number = approve_plan(edit book, plan_for(:ups_a, booked(8, 12, [:a3, :a4, :a5])))
  expect book.start(number, signed_at(7, minute: 59)) fails :not_yet_begun
  expect book.start(number, signed_at(12)) fails :already_ended
  expect book.start(number, Signoff { ..signed_at(8), name: " " }) fails :unnamed
  expect locked_breakers(book.approved) == []

  book.start(number, each(signed_at(8), signed_at(11, minute: 59)))
  expect locked_breakers(book.approved) == [:a3, :a4, :a5]
  expect book.start(number, signed_at(9)) fails :moved_on
  expect json.try_decode<Register>(json.encode(book)) == book
}

test "a request that isn't approved can't be started" {
  var book = Register()
  number = book.begin(plan_for(:pdu_1a, booked(8, 12, [:a8])))
  expect book.start(number, signed_at(8)) fails :moved_on
}

test "a permit that has been started can't be revoked, even if the clock goes back" {
  var book = Register()
  number = approve_plan(edit book, plan_for(:pdu_1a, booked(8, 12, [:a8])))
  book.start(number, signed_at(8))
  expect book.revoke(number, 7) fails :already_begun
}

test "an overdue lock stops a start that would darken racks, until that's been accepted" {
  var book = Register()
  late = approve_plan(edit book, plan_for(:pdu_1a, booked(8, 12, [:a8])))
  other_feed = approve_plan(edit book, plan_for(:pdu_1b, booked(12, 14, [:b8])))
  other_row = approve_plan(edit book, plan_for(:pdu_2a, booked(12, 14, [:a9])))
  book.start(late, signed_at(8))
  expect overdue_permits(book.approved, 11).is_empty()

  // Rack 101 has no power already, so neither start worsens it.
  expect refusal_to_start(book, other_feed, 12)
    == :would_worsen(Worsening { racks: losing(:power, [:r102, :r103, :r104]), overdue: [late] })
  book.start(other_row, signed_at(12))

  _ = approve_plan(edit book, plan_for(:pdu_1a, booked(12, 14, [:a8])))
  book.start(other_feed, signed_at(12))
  expect locked_breakers(book.approved) == [:a8, :a9, :b8]
}

test "losing a battery too is more than losing a feed" {
  var book = Register()
  late = approve_plan(edit book, plan_for(:ups_b, booked(8, 16, [:b3, :b4, :b5])))
  next = approve_plan(edit book, plan_for(:pdu_1a, booked(16, 18, [:a8])))
  book.start(late, signed_at(8))
  expect refusal_to_start(book, next, 16)
    == :would_worsen(Worsening { racks: losing(:both, [:r102, :r103, :r104]), overdue: [late] })
}

test "what was accepted for another hour doesn't allow a start in this one" {
  var book = Register()
  late = approve_plan(edit book, plan_for(:pdu_1a, booked(8, 12, [:a8])))
  next = approve_plan(edit book, plan_for(:pdu_1b, booked(11, 14, [:b8])))
  book.start(late, signed_at(8))
  expect refusal_to_start(book, next, 11) is none
  expect refusal_to_start(book, next, 12) is some(:would_worsen(_))
}

fn refusal_to_start(take book: Register, number: Int, hour: u8) -> Refusal? {
  book.start(number, signed_at(hour)) catch refusal { return refusal }
  none
}

test "handing back takes off just that permit's locks, once" {
  var book = Register()
  first = approve_plan(edit book, plan_for(:pdu_1a, booked(8, 12, [:a8, :a9])))
  second = approve_plan(edit book, plan_for(:pdu_1a, booked(8, 12, [:a8])))
  expect book.hand_back(first, signed_at(8)) fails :moved_on
  book.start(first, signed_at(8))
  book.start(second, signed_at(8))
  expect book.hand_back(first, Signoff { ..signed_at(9), name: "" }) fails :unnamed
  expect book.close_unused(first, signed_at(9)) fails :moved_on

  book.hand_back(first, signed_at(9))
  expect locked_breakers(book.approved) == [:a8] and holders_of([:a8], book.approved) == [second]
  expect book.hand_back(first, signed_at(10)) fails :moved_on
  expect book.start(first, signed_at(10)) fails :moved_on
  expect book.revoke(first, 7) fails :already_begun
}

test "a closed permit counts to the end of that hour, within its booked ones" {
  var book = Register()
  number = approve_plan(edit book, plan_for(:pdu_1a, booked(8, 12, [:a8])))
  book.start(number, signed_at(8))
  (hour, minute, end) =
    each((8, 0, 9), (9, 59, 10), (10, 0, 11), (12, 20, 12), (200, 0, 12), (3, 0, 9))
  book.hand_back(number, signed_at(u8(hour), minute: u8(minute)))
  expect book.approved.bookings() == [booked(8, u8(end), [:a8])]
  expect book.approved.permits[0].plan.booking == booked(8, 12, [:a8])
}

test "a permit is closed as unused only in its hours, and then can't be started or revoked" {
  var book = Register()
  number = approve_plan(edit book, plan_for(:pdu_1a, booked(8, 12, [:a8])))
  expect book.close_unused(number, signed_at(7, minute: 59)) fails :not_yet_begun
  expect book.close_unused(number, signed_at(12)) fails :already_ended
  expect book.close_unused(number, Signoff { ..signed_at(9), name: "" }) fails :unnamed

  book.close_unused(number, signed_at(9, minute: 15))
  expect book.approved.bookings() == [booked(8, 10, [:a8])]
  expect book.start(number, signed_at(9, minute: 16)) fails :moved_on
  expect book.revoke(number, 7) fails :already_begun
}

test "work that was approved in a closed permit's freed hours is still there after a reload" {
  var book = Register()
  early = approve_plan(edit book, plan_for(:pdu_1a, booked(8, 12, [:a8])))
  book.close_unused(early, signed_at(8))
  _ = approve_plan(edit book, plan_for(:pdu_1b, booked(9, 12, [:b8])))
  expect book.approved.permits[1].signatures.standing.keys() == [:carrig, :slaney]
  expect json.try_decode<Register>(json.encode(book)) == book
}

test "a permit that was saved without a list of steps has the same record, and adds to it" {
  var book = Register()
  for _ in 0..4 {
    _ = approve_plan(edit book, plan_for(:pdu_1a, booked(8, 12, [:a8])))
  }

  book.start(1042, signed_at(8))
  book.start(1043, signed_at(9))
  book.hand_back(1043, signed_at(10))
  book.close_unused(1044, signed_at(11))

  saved = json.encode(book)
  var loaded =
    json.decode<Register>(saved.replace(`"steps"`, each(`"unknown"`, `"steps":[],"unknown"`)))
  expect saved.contains(`"steps"`) and loaded == book

  loaded.hand_back(1042, signed_at(7))
  expect loaded.approved.permits[1].steps.map(it => (it.act, it.signoff.hour()))
    == [(:start, 8), (:hand_back, 7)]
}

test "a permit whose saved steps and stage disagree still loads, and keeps both" {
  var book = Register()
  number = approve_plan(edit book, plan_for(:pdu_1a, booked(8, 12, [:a8])))
  book.close_unused(number, signed_at(9))

  loaded = json.decode<Register>(json.encode(book).replace(`"close_unused"`, `"start"`))
  expect loaded.approved.permits[0].steps == [Step { act: :start, signoff: signed_at(9) }]
  expect loaded.approved.bookings() == [booked(8, 10, [:a8])]
}
