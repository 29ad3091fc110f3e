import json
import ./helpers { booked, plan_for, sign_all }

fn finished(edit book: Register, plan: Plan) -> Int {
  number = book.begin(plan)
  sign_all(edit book, number)
  book.finish(number, 0)
  number
}

test "a request can't finish while its equipment is live, though everyone has signed" {
  var book = Register()
  expect finished(edit book, plan_for(:ups_a, booked(8, 12, [:a3, :a5]))) fails :incomplete
  expect finished(edit book, plan_for(:ups_a, booked(8, 12, [:a3, :a4, :a5]))) == 1042
}

test "a request can't finish once an acknowledgment is withdrawn" {
  var book = Register()
  number = book.begin(plan_for(:pdu_1b, booked(8, 12, [:b8])))
  sign_all(edit book, number)
  book.withdraw_acknowledgment(number, :slaney)
  expect book.finish(number, 0) fails :incomplete
}

test "approving a request sends back a finished one that overlaps it, and no other" {
  var book = Register()
  first = finished(edit book, plan_for(:pdu_1a, booked(8, 12, [:a8])))
  overlapping = finished(edit book, plan_for(:pdu_1b, booked(11, 14, [:b8])))
  later = finished(edit book, plan_for(:pdu_1b, booked(12, 14, [:b8])))
  book.approve(first, "Niamh", 0)

  expect book.draft(overlapping).stage == :draft(:overtaken)
  expect book.draft(overlapping).signatures.standing.is_empty()
  expect book.approve(overlapping, "Niamh", 0) fails :moved_on
  book.approve(later, "Niamh", 0)
}

test "approving keeps each acknowledgment that it doesn't outgrow, and revoking keeps them all" {
  var book = Register()
  row_one = finished(edit book, plan_for(:pdu_1b, booked(8, 12, [:b8])))
  row_three = finished(edit book, plan_for(:pdu_3, booked(8, 12, [:t1])))
  same_breaker = finished(edit book, plan_for(:pdu_1b, booked(9, 11, [:b8])))
  book.approve(row_one, "Niamh", 0)
  expect book.draft(row_three).signatures.standing.keys() == [:puca]

  book.approve(same_breaker, "Niamh", 0)
  book.revoke(same_breaker, 0)
  expect book.approved.permits.map(it => it.number) == [row_one]
  expect book.draft(same_breaker).signatures.standing.keys() == [:carrig, :slaney]
  expect book.draft(row_three).signatures.standing.keys() == [:puca]
}

test "a finished request can't be changed until it's reopened" {
  var book = Register()
  plan = plan_for(:pdu_1b, booked(8, 12, [:b8]))
  number = finished(edit book, plan)
  expect book.revise(number, plan) fails :moved_on
  expect book.discard(number) fails :moved_on
  expect book.finish(number, 0) fails :moved_on

  book.reopen(number, none)
  book.revise(number, plan)
  book.finish(number, 0)
}

test "approval needs a name, and can't come after the work, nor revoking once it has begun" {
  var book = Register()
  number = finished(edit book, plan_for(:pdu_1b, booked(8, 12, [:b8])))
  expect book.approve(number, " ", 0) fails :unnamed
  expect book.approve(number, "Niamh", 12) fails :already_ended
  book.approve(number, "Niamh", 11)
  expect book.revoke(number, each(8, 11, 12, 70_000_000)) fails :already_begun
  book.revoke(number, 7)
  expect book.approved.permits.is_empty() and book.draft(number).stage == :draft(:revoked)
}

test "a discarded draft's number isn't used again" {
  var book = Register()
  plan = plan_for(:pdu_1b, booked(8, 12, []))
  book.discard(book.begin(plan))
  expect book.begin(plan) == 1042 and book.permits().size == 1
}

test "a saved register that breaks the rules isn't loaded" {
  var book = Register()
  book.approve(finished(edit book, plan_for(:pdu_1b, booked(8, 12, [:b8]))), "Niamh", 0)
  _ = finished(edit book, plan_for(:pdu_2a, booked(20, 22, [:a9])))
  saved = json.encode(book)
  expect json.try_decode<Register>(saved) == book

  (true_text, forged) = each(
    ("pdu_1b", "ups_b"),
    ("pdu_2a", "ups_a"),
    (`"length":4`, `"length":5`),
    ("1042", "1041"),
    ("1043", "1042"),
  )
  expect json.try_decode<Register>(saved.replace(true_text, forged)) is none
}

test "loading sends back a request that was lengthened by hand, and leaves the other alone" {
  var book = Register()
  lengthened = finished(edit book, plan_for(:pdu_1b, booked(8, 12, [:b8])))
  other = finished(edit book, plan_for(:pdu_2a, booked(8, 10, [:a9])))
  loaded = json.decode<Register>(json.encode(book).replace(`"length":4`, `"length":5`))
  expect loaded.draft(lengthened).signatures.standing.is_empty()
  expect loaded.requests.get(other) == book.requests[other]
}

// This is how the first version of the page saved a register.
const first_format = `
  {"next_number":1044,
  "approved":[{"number":1043,"stage":{"approved":"Niamh"},
    "plan":{"job":{"title":"Service","company":"Boyne","lead":"Eoin","crew":[]},"equipment":"ups_a",
      "booking":{"period":{"start":8,"length":1},"breakers":["a3","a4","a5"]}},
    "signatures":{"cleared":[],"standing":[
      ["puca",{"signer":"Orla","accepted":[{"hour":8,"rack":"r101","loss":"battery"}]}]]}}],
  "requests":[{"number":1041,"stage":{"draft":null},
    "plan":{"job":{"title":"Service","company":"Boyne","lead":"Eoin","crew":[]},"equipment":"pdu_3",
      "booking":{"period":{"start":9,"length":3},"breakers":[]}},
    "signatures":{"cleared":[],"standing":[]}}]}
  `

test "a register that the first version saved still loads, in order of number" {
  var book = Register()
  unfinished = plan_for(:pdu_3, booked(9, 12, []))
  _ = book.begin(unfinished)
  book.discard(book.begin(unfinished))
  book.approve(finished(edit book, plan_for(:ups_a, booked(8, 9, [:a3, :a4, :a5]))), "Niamh", 0)

  expect json.try_decode<Register>(first_format) == book
  expect book.permits().map(it => it.number) == [1041, 1043]
}
