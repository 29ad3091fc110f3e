import json
import ./helpers { approve_plan, booked, plan_for, sign_all, signed_at }
import ./plant { Breaker, Equipment }

fn finished(edit book: Register, plan: Plan) -> Int {
  number = book.begin(plan)
  sign_all(edit book, number)
  book.finish(number, 0)
  number
}

test "a request can't finish while its equipment is live, though everyone has signed" {
  var book = Register()
  expect finished(edit book, plan_for(:ups_a, booked(8, 12, [:a3, :a5]))) fails :incomplete
  expect finished(edit book, plan_for(:ups_a, booked(8, 12, [:a3, :a4, :a5]))) == 1042
}

test "a request can't finish once an acknowledgment is withdrawn" {
  var book = Register()
  number = book.begin(plan_for(:pdu_1b, booked(8, 12, [:b8])))
  sign_all(edit book, number)
  book.withdraw_acknowledgment(number, :slaney)
  expect book.finish(number, 0) fails :incomplete
}

test "approving a request sends back a finished one that overlaps it, and no other" {
  var book = Register()
  first = finished(edit book, plan_for(:pdu_1a, booked(8, 12, [:a8])))
  overlapping = finished(edit book, plan_for(:pdu_1b, booked(11, 14, [:b8])))
  later = finished(edit book, plan_for(:pdu_1b, booked(12, 14, [:b8])))
  book.approve(first, "Niamh", 0)

  expect book.draft(overlapping).stage == :draft(:overtaken)
  expect book.draft(overlapping).signatures.standing.is_empty()
  expect book.approve(overlapping, "Niamh", 0) fails :moved_on
  book.approve(later, "Niamh", 0)
}

test "approving keeps each acknowledgment that it doesn't outgrow, and revoking keeps them all" {
  var book = Register()
  row_one = finished(edit book, plan_for(:pdu_1b, booked(8, 12, [:b8])))
  row_three = finished(edit book, plan_for(:pdu_3, booked(8, 12, [:t1])))
  same_breaker = finished(edit book, plan_for(:pdu_1b, booked(9, 11, [:b8])))
  book.approve(row_one, "Niamh", 0)
  expect book.draft(row_three).signatures.standing.keys() == [:puca]

  book.approve(same_breaker, "Niamh", 0)
  book.revoke(same_breaker, 0)
  expect book.approved.permits.map(it => it.number) == [row_one]
  expect book.draft(same_breaker).signatures.standing.keys() == [:carrig, :slaney]
  expect book.draft(row_three).signatures.standing.keys() == [:puca]
}

test "a finished request can't be changed until it's reopened" {
  var book = Register()
  plan = plan_for(:pdu_1b, booked(8, 12, [:b8]))
  number = finished(edit book, plan)
  expect book.revise(number, plan) fails :moved_on
  expect book.discard(number) fails :moved_on
  expect book.finish(number, 0) fails :moved_on

  book.reopen(number, none)
  book.revise(number, plan)
  book.finish(number, 0)
}

test "approval needs a name, and can't come after the work, nor revoking once it has begun" {
  var book = Register()
  number = finished(edit book, plan_for(:pdu_1b, booked(8, 12, [:b8])))
  expect book.approve(number, " ", 0) fails :unnamed
  expect book.approve(number, "Niamh", 12) fails :already_ended
  book.approve(number, "Niamh", 11)
  expect book.revoke(number, each(8, 11, 12, 70_000_000)) fails :already_begun
  book.revoke(number, 7)
  expect book.approved.permits.is_empty() and book.draft(number).stage == :draft(:revoked)
}

test "a discarded draft's number isn't used again" {
  var book = Register()
  plan = plan_for(:pdu_1b, booked(8, 12, []))
  book.discard(book.begin(plan))
  expect book.begin(plan) == 1042 and book.permits().size == 1
}

test "a saved register that breaks the rules isn't loaded" {
  var book = Register()
  book.approve(finished(edit book, plan_for(:pdu_1b, booked(8, 12, [:b8]))), "Niamh", 0)
  _ = finished(edit book, plan_for(:pdu_2a, booked(20, 22, [:a9])))
  saved = json.encode(book)
  expect json.try_decode<Register>(saved) == book

  (true_text, forged) = each(
    ("pdu_1b", "ups_b"),
    ("pdu_2a", "ups_a"),
    (`"length":4`, `"length":5`),
    ("1042", "1041"),
    ("1043", "1042"),
  )
  expect json.try_decode<Register>(saved.replace(true_text, forged)) is none
}

test "loading sends back a request that was lengthened by hand, and leaves the other alone" {
  var book = Register()
  lengthened = finished(edit book, plan_for(:pdu_1b, booked(8, 12, [:b8])))
  other = finished(edit book, plan_for(:pdu_2a, booked(8, 10, [:a9])))
  loaded = json.decode<Register>(json.encode(book).replace(`"length":4`, `"length":5`))
  expect loaded.draft(lengthened).signatures.standing.is_empty()
  expect loaded.requests.get(other) == book.requests[other]
}

// This is how the first version of the page saved a register.
const first_format = `
  {"next_number":1044,
  "approved":[{"number":1043,"stage":{"approved":"Niamh"},
    "plan":{"job":{"title":"Service","company":"Boyne","lead":"Eoin","crew":[]},"equipment":"ups_a",
      "booking":{"period":{"start":8,"length":1},"breakers":["a3","a4","a5"]}},
    "signatures":{"cleared":[],"standing":[
      ["puca",{"signer":"Orla","accepted":[{"hour":8,"rack":"r101","loss":"battery"}]}]]}}],
  "requests":[{"number":1041,"stage":{"draft":null},
    "plan":{"job":{"title":"Service","company":"Boyne","lead":"Eoin","crew":[]},"equipment":"pdu_3",
      "booking":{"period":{"start":9,"length":3},"breakers":[]}},
    "signatures":{"cleared":[],"standing":[]}}]}
  `

test "a register that the first version saved still loads, in order of number" {
  var book = Register()
  unfinished = plan_for(:pdu_3, booked(9, 12, []))
  _ = book.begin(unfinished)
  book.discard(book.begin(unfinished))
  book.approve(finished(edit book, plan_for(:ups_a, booked(8, 9, [:a3, :a4, :a5]))), "Niamh", 0)

  expect json.try_decode<Register>(first_format) == book
  expect book.permits().map(it => it.number) == [1041, 1043]
}

// WP-1041 is booked for A8 from 8 to 12, and was closed at 8, with or without being started.
fn with_one_closed(was_started: Bool) -> Register {
  var book = Register()
  number = approve_plan(edit book, plan_for(:pdu_1a, booked(8, 12, [:a8])))
  if was_started {
    book.start(number, signed_at(8))
    book.hand_back(number, signed_at(8, minute: 30))
  } else {
    book.close_unused(number, signed_at(8, minute: 30))
  }

  book
}

test "a closing is undone once, with a name, until the booked hours end" {
  was_started = each(true, false)
  var book = with_one_closed(was_started)
  closed = copy book.approved.permits[0]
  expect book.undo_closing(1041, Signoff { ..signed_at(9), name: " " }, Rack.all) fails :unnamed
  expect book.undo_closing(1041, signed_at(12), Rack.all) fails :already_ended

  signoff = signed_at(11, minute: 59)
  book.undo_closing(1041, signoff, Rack.all)
  expect book.approved.permits == [
    Permit {
      ..closed,
      stage: if was_started { :started("Niamh", signed_at(8), []) } else { :approved("Niamh") },
      steps: closed.steps + [Step { act: :undo, signoff }],
    },
  ]
  expect book.approved.bookings() == [booked(8, 12, [:a8])]
  expect book.undo_closing(1041, signoff, Rack.all) fails :moved_on
  expect book.revoke(1041, 7) fails :already_begun
  expect json.try_decode<Register>(json.encode(book)) == book
}

test "undoing clears the acknowledgments that it outgrows, and sends back just their requests" {
  var book = with_one_closed(each(true, false))
  overlapping = finished(edit book, plan_for(:pdu_1b, booked(11, 14, [:b8])))
  later = finished(edit book, plan_for(:pdu_1b, booked(12, 14, [:b8])))
  book.undo_closing(1041, signed_at(9), Rack.all)
  expect book.draft(overlapping).stage == :draft(:overtaken)
  expect book.draft(overlapping).signatures.standing.is_empty()
  expect book.requests[later].stage == :submitted
}

test "a closing isn't undone while work on the other feed is approved in its freed hours" {
  var book = with_one_closed(each(true, false))
  other_feed = approve_plan(edit book, plan_for(:pdu_1b, booked(10, 11, [:b8])))
  expect book.undo_closing(1041, signed_at(each(u8(9), 10, 11)), Rack.all) fails :would_clash(
    Clash { numbers: [1041, 1042], first: 10, .. }
  )

  book.revoke(other_feed, 9)
  book.undo_closing(1041, signed_at(9), Rack.all)
}

test "work that adds no loss to a closed permit's doesn't stop the undoing, or a reload after it" {
  var book = with_one_closed(each(true, false))
  (equipment, breaker) = each((Equipment.pdu_2a, Breaker.a9), (:pdu_1a, :a8), (:pdu_3, :t1))
  _ = approve_plan(edit book, plan_for(equipment, booked(9, 12, [breaker])))
  other = copy book.approved.permits[1]
  book.undo_closing(1041, signed_at(9), Rack.all)
  expect book.approved.permits[1] == other
  expect json.try_decode<Register>(json.encode(book)) == book
}

test "locks don't go back on beside an overdue permit on the other feed" {
  var book = Register()
  late = approve_plan(edit book, plan_for(:pdu_1b, booked(8, 10, [:b8])))
  early = approve_plan(edit book, plan_for(:pdu_1a, booked(8, 12, [:a8])))
  unused = approve_plan(edit book, plan_for(:pdu_1a, booked(8, 12, [:a8])))
  book.start(late, signed_at(8))
  book.start(early, signed_at(8))
  book.hand_back(early, signed_at(9))
  book.close_unused(unused, signed_at(9))
  expect book.undo_closing(early, signed_at(10), Rack.all) fails :cannot_relock(Worsening {
    racks: [_, _, _],
    overdue: [1041],
  })

  // This one opens nothing until it's started.
  book.undo_closing(unused, signed_at(10), Rack.all)
  book.hand_back(late, signed_at(10))
  book.undo_closing(early, signed_at(10), Rack.all)
}

test "with the clock put back, locks that would cut a rack's power still need it to be named" {
  var book = with_one_closed(true)
  early = approve_plan(edit book, plan_for(:pdu_1b, booked(6, 8, [:b8])))
  _ = approve_plan(edit book, plan_for(:pdu_1a, booked(6, 8, [:a8])))
  book.start(early, signed_at(7))
  expect book.undo_closing(1041, signed_at(7), [:r101]) fails :outage_grew([:r102, :r103, :r104])
  book.undo_closing(1041, signed_at(7), [:r101, :r102, :r103, :r104])
}
