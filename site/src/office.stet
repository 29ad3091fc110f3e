// All that a person can do to the register. Each is judged by the rules, and saved in the store.
import unicode
import widgets/toasts
import ./clock
import ./irish_time
import ./rules/booking { Booking }
import ./rules/locks { holders_of }
import ./rules/permit { Permit, Plan, Setback, Signoff }
import ./rules/plant { Breaker, Customer, Rack }
import ./rules/register { Refusal, Register }
import ./rules/signatures { Acknowledgment }
import ./samples { days_ahead, sample_register }
import ./store
import ./unreadable
import ./wording { customer_names, reference }

// Returns the number of an empty draft for tomorrow morning.
pub fn begin() -> Int? {
  period = days_ahead(irish_time.date_of(clock.now), 1, 9, 4)
  empty = Plan { booking: Booking { period, breakers: [] } }
  store.save_edit(book => book.begin_or_reuse(empty))
}

pub fn discard(number: Int) -> Bool { store.save_edit(book => book.discard(number)) is not none }

pub fn lock_holders() -> List<Int> { holders_of(Breaker.all, store.work_on_site) }

// `named` has the permits whose locks the question spoke of.
pub fn reset(named: [Int]) { store.unless_behind(() => put_samples_back(named)) }

fn put_samples_back(named: [Int]) {
  store.catch_up()
  if lock_holders().any(it => not named.has(it)) {
    toasts.show("Nothing was deleted, as another permit has been started meanwhile.", kind: :error)
    return
  }

  if store.overwrite(sample_register(irish_time.date_of(clock.now))) {
    unreadable.delete()
  } else if unreadable.is_set_aside {
    // Deleting them might make room, but they couldn't be put back if it didn't.
    toasts.show(
      "Nothing was deleted, as the browser couldn't save the samples. If its storage is full, download the permits that "
        + "couldn't be read, and then press Delete them or clear this site's data before starting over.",
      kind: :error,
      duration: 30s,
    )
  } else {
    store.say_unsaved("The samples weren't put back")
  }
}

// Returns what `change` does, or none if the draft can't be changed.
pub fn revise<R: Owned>(number: Int, change: pure fn(edit Plan) -> R) -> ignorable R? {
  (outcome, cleared) = try store.save_edit(book => {
    before = book.draft(number)
    var plan = before.plan
    answer = change(edit plan)
    book.revise(number, plan)
    after = book.draft(number)
    (answer, before.signatures.standing.keys().filter(it => not after.signatures.standing.has(it)))
  })

  // The customers' sections may be far down the page from what was changed.
  if not cleared.is_empty() {
    toasts.show(
      "The exposure grew, so {customer_names(cleared)} must acknowledge again.",
      kind: :warning,
    )
  }

  outcome
}

pub fn set_breaker(number: Int, breaker: Breaker, is_open: Bool) {
  revise(number, plan => {
    listed = plan.booking.breakers
    plan.booking.breakers =
      Breaker.all.filter(it => if it == breaker { is_open } else { listed.has(it) })
  })
}

pub fn acknowledge(number: Int, customer: Customer, signed: Acknowledgment) -> Bool {
  store.save_edit(book => book.acknowledge(number, customer, signed)) is not none
}

pub fn withdraw_acknowledgment(number: Int, customer: Customer) {
  store.save_edit(book => book.withdraw_acknowledgment(number, customer))
}

pub fn finish(number: Int) -> Bool {
  hour = clock.present_hour()
  store.save_edit(book => book.finish(number, hour)) is not none
}

pub fn reopen(number: Int, setback: Setback?) -> ignorable Bool {
  store.save_edit(book => book.reopen(number, setback)) is not none
}

// `reviewed` is the register as the engineer saw it.
pub fn approve(number: Int, engineer: Str, reviewed: Register) {
  hour = clock.present_hour()
  store.save_decision("{reference(number)} wasn't approved", book => {
    is_as_reviewed = book.requests.get(number) == reviewed.requests.get(number)
      and book.approved == reviewed.approved
    if not is_as_reviewed { fail Refusal.moved_on }
    book.approve(number, engineer, hour)
  })
}

pub fn revoke(number: Int) {
  hour = clock.present_hour()
  store.save_decision("{reference(number)} wasn't revoked", book => book.revoke(number, hour))
}

fn signed_now(name: Str) -> Signoff { Signoff { name: unicode.trim(name), at: Clock.now() } }

// Another tab may have changed a permit, or given its number to another, since it was asked about.
fn check_unchanged(book: Register, seen: Permit) {
  saved =
    book.approved.permits.first_where(it => it.number == seen.number) else fail Refusal.moved_on

  // Undoing another permit's closing changes which locks a started one counts as earlier.
  stage = if seen.holds_locks() and saved.holds_locks() { saved.stage } else { seen.stage }
  if saved != (Permit { ..seen, stage }) { fail Refusal.moved_on }
}

pub fn start_work(seen: Permit, name: Str) {
  signoff = signed_now(name)
  store.save_decision("{reference(seen.number)} wasn't started", book => {
    check_unchanged(book, seen)
    book.start(seen.number, signoff)
  })
}

pub fn hand_back(seen: Permit, name: Str) {
  signoff = signed_now(name)
  store.save_decision("{reference(seen.number)} wasn't handed back", book => {
    check_unchanged(book, seen)
    book.hand_back(seen.number, signoff)
  })
}

pub fn close_unused(seen: Permit, name: Str) {
  signoff = signed_now(name)
  store.save_decision("{reference(seen.number)} wasn't closed", book => {
    check_unchanged(book, seen)
    book.close_unused(seen.number, signoff)
  })
}

// `named` has the racks that the question said would have no power.
pub fn undo_closing(seen: Permit, name: Str, named: [Rack]) {
  signoff = signed_now(name)
  store.save_decision("The closing of {reference(seen.number)} wasn't undone", book => {
    check_unchanged(book, seen)
    book.undo_closing(seen.number, signoff, named)
  })

  if seen.is_handed_back() { @doubted.push(seen.number) }
  drop_settled_doubts()
}

// The numbers of permits whose hand-back the engineer tried to undo. Their crews may be at work.
var doubted: List<Int> = []

pub live crews_not_clear =
  store.work_on_site.permits.filter(it => it.is_handed_back() and @doubted.has(it.number))

// A permit may be handed back again, after an undoing or after starting over.
fn drop_settled_doubts() { @doubted = @crews_not_clear.map(it => it.number) }

task follow_the_hand_backs {
  restart on @crews_not_clear

  drop_settled_doubts()
}

pub fn confirm_crew_clear(number: Int) { @doubted.retain(it => it != number) }
