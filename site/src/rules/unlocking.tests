import ./helpers { approve_plan, booked, plan_for, signed_at }
import ./register { Register }

test "a lock is given as the reason before a crew, and a crew before unreadable permits" {
  var book = Register()
  working = approve_plan(edit book, plan_for(:pdu_1a, booked(8, 12, [:a8])))
  book.start(working, signed_at(8))
  doubted = Permit { number: 7, plan: plan_for(:pdu_1a, booked(8, 12, [:a8, :a9])) }

  expect advice_on(:a8, book.approved, [doubted], true) == :locked([working])
  expect advice_on(:a9, book.approved, [doubted], true) == :crew_not_clear([7])
  expect advice_on(:t1, book.approved, [doubted], true) == :locks_unknown
  expect advice_on(:t1, book.approved, [doubted], false) == :free_to_close
}
