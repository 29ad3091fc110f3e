// All that a person can do to the register. Each is judged by the rules, and saved in the store.
import unicode
import widgets/toasts
import ./clock
import ./doubts
import ./irish_time
import ./rules/booking { Booking }
import ./rules/locks { holders_of }
import ./rules/permit { Act, Permit, Plan, Setback, Signoff }
import ./rules/plant { Breaker, Customer, Rack }
import ./rules/register { Refusal, Register }
import ./rules/signatures { Acknowledgment }
import ./samples { days_ahead, sample_register }
import ./store
import ./unreadable
import ./wording { customer_names, reference }

// Returns the number of an empty draft for tomorrow morning.
pub fn begin() -> Int? {
  period = days_ahead(irish_time.date_of(clock.now), 1, 9, 4)
  empty = Plan { booking: Booking { period, breakers: [] } }
  store.save_edit(book => book.begin_or_reuse(empty))
}

pub fn discard(number: Int) -> Bool { store.save_edit(book => book.discard(number)) is not none }

pub fn lock_holders() -> List<Int> { holders_of(Breaker.all, store.work_on_site) }

// `named` has the permits whose locks the question spoke of.
pub fn reset(named: [Int]) { store.unless_behind(() => put_samples_back(named)) }

fn put_samples_back(named: [Int]) {
  store.catch_up()
  if lock_holders().any(it => not named.has(it)) {
    toasts.show("Nothing was deleted, as another permit has been started meanwhile.", kind: :error)
    return
  }

  if store.overwrite(sample_register(irish_time.date_of(clock.now))) {
    unreadable.delete()
  } else if unreadable.is_set_aside {
    // Deleting them might make room, but they couldn't be put back if it didn't.
    toasts.show(
      "Nothing was deleted, as the browser couldn't save the samples. If its storage is full, download the permits that "
        + "couldn't be read, and then press Delete them or clear this site's data before starting over.",
      kind: :error,
      duration: 30s,
    )
  } else {
    store.say_unsaved("The samples weren't put back")
  }
}

// Returns what `change` does, or none if the draft can't be changed.
pub fn revise<R: Owned>(number: Int, change: pure fn(edit Plan) -> R) -> ignorable R? {
  (outcome, cleared) = try store.save_edit(book => {
    before = book.draft(number)
    var plan = before.plan
    answer = change(edit plan)
    book.revise(number, plan)
    after = book.draft(number)
    (answer, before.signatures.standing.keys().filter(it => not after.signatures.standing.has(it)))
  })

  // The customers' sections may be far down the page from what was changed.
  if not cleared.is_empty() {
    toasts.show(
      "The exposure grew, so {customer_names(cleared)} must acknowledge again.",
      kind: :warning,
    )
  }

  outcome
}

pub fn set_breaker(number: Int, breaker: Breaker, is_open: Bool) {
  revise(number, plan => {
    listed = plan.booking.breakers
    plan.booking.breakers =
      Breaker.all.filter(it => if it == breaker { is_open } else { listed.has(it) })
  })
}

pub fn acknowledge(number: Int, customer: Customer, signed: Acknowledgment) -> Bool {
  store.save_edit(book => book.acknowledge(number, customer, signed)) is not none
}

pub fn withdraw_acknowledgment(number: Int, customer: Customer) {
  store.save_edit(book => book.withdraw_acknowledgment(number, customer))
}

pub fn finish(number: Int) -> Bool {
  hour = clock.present_hour()
  store.save_edit(book => book.finish(number, hour)) is not none
}

pub fn reopen(number: Int, setback: Setback?) -> ignorable Bool {
  store.save_edit(book => book.reopen(number, setback)) is not none
}

// `reviewed` is the register as the engineer saw it.
pub fn approve(number: Int, engineer: Str, reviewed: Register) {
  hour = clock.present_hour()
  store.save_decision("{reference(number)} wasn't approved", book => {
    is_as_reviewed = book.requests.get(number) == reviewed.requests.get(number)
      and book.approved == reviewed.approved
    if not is_as_reviewed { fail Refusal.moved_on }
    book.approve(number, engineer, hour)
  })
}

pub fn revoke(number: Int) {
  hour = clock.present_hour()
  store.save_decision("{reference(number)} wasn't revoked", book => book.revoke(number, hour))
}

// Takes a step on site. `seen` is the permit as the engineer was asked about it, and `named` has
// the racks that the question said would have no power.
pub fn take_step(act: Act, seen: Permit, engineer: Str, named: [Rack]) {
  signoff = Signoff { name: unicode.trim(engineer), at: Clock.now() }
  is_taken = store.save_decision(not_taken_text(act, seen.number), book => {
    check_unchanged(book, seen)
    match act {
      :start => book.start(seen.number, signoff)
      :hand_back => book.hand_back(seen.number, signoff)
      :close_unused => book.close_unused(seen.number, signoff)
      :undo => book.undo_closing(seen.number, signoff, named)
    }
  })

  if act == :undo and seen.is_handed_back() and not is_taken { doubts.raise(seen.number) }
}

fn not_taken_text(act: Act, number: Int) -> Text {
  match act {
    :start => "{reference(number)} wasn't started"
    :hand_back => "{reference(number)} wasn't handed back"
    :close_unused => "{reference(number)} wasn't closed"
    :undo => "The closing of {reference(number)} wasn't undone"
  }
}

// Another tab may have changed a permit, or given its number to another, since it was asked about.
fn check_unchanged(book: Register, seen: Permit) {
  saved =
    book.approved.permits.first_where(it => it.number == seen.number) else fail Refusal.moved_on

  // Undoing another permit's closing changes which locks a started one counts as earlier.
  stage = if seen.holds_locks() and saved.holds_locks() { saved.stage } else { seen.stage }
  if saved != (Permit { ..seen, stage }) { fail Refusal.moved_on }
}
