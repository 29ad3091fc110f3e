// The page's state: the register, which is saved in the browser, and the present hour.
import json
import storage
import tab
import unicode
import widgets/toasts
import ./clock
import ./irish_time
import ./refusals
import ./rules/booking { Booking }
import ./rules/locks { holders_of }
import ./rules/permit { Permit, Plan, Setback, Signoff }
import ./rules/plant { Breaker, Customer, Rack }
import ./rules/register { Refusal, Register }
import ./rules/schedule { Schedule }
import ./rules/signatures { Acknowledgment }
import ./samples { days_ahead, sample_register }
import ./turns
import ./wording { customer_names, reference }

const register_key = "register"

// The slot moves a register that it can't read to here, before it saves over it.
const set_aside_key = "register.unread"

live store = storage.slot(register_key, sample_register(irish_time.date_of(clock.now)))

pub live book = @store.value
pub live permits = @book.permits()
pub live is_unreadable = @store.is_unreadable

// Locks are read from this. A slot that has an unsaved edit stops following the other tabs, and
// would miss the locks that they put on.
pub live work_on_site = if @store.has_failed and @saved_work is some(saved) {
  saved
} else {
  @book.approved
}

var saved_work: Schedule? = none

live register_watcher = storage.watch(register_key, on.outside_change: catch_up())

fn catch_up() {
  @store.read_again()
  saved = if @store.has_failed { Storage.get(:local, register_key) } else { none }
  @saved_work = if saved is some(text) { json.try_decode<Register>(text)?.approved } else { none }
}

// A tab that's frozen in the background may not hear the others save.
task follow_the_locks {
  restart on tab.visible, @store.has_failed

  catch_up()
}

pub fn lock_holders() -> List<Int> { holders_of(Breaker.all, @work_on_site) }

pub var has_set_aside = false

// This hears another tab delete it, and the task below notices this tab's own saves.
live watcher = storage.watch(set_aside_key, on.outside_change: look_for_set_aside())

fn look_for_set_aside() {
  @has_set_aside = Storage.get(:local, set_aside_key) is not none
}

task notice_set_aside {
  restart on @book, @is_unreadable

  look_for_set_aside()
}

pub fn unreadable_text() -> Text? {
  Storage.get(:local, if @is_unreadable { register_key } else { set_aside_key })
}

pub fn delete_set_aside() {
  if Storage.set(:local, set_aside_key, none) { @has_set_aside = false }
}

// A tab that's behind may be too busy to draw for a while, so this stays until the next change.
action say_behind() {
  skip if running

  _ = await toasts.show_with_button(
    "Nothing was changed, as this tab was still catching up with another. Try again, and reload it if this goes on.",
    "OK",
    kind: :error,
    duration: 0s,
  )
}

// Every save of the register is made inside this. It returns none if the tab is behind.
fn in_turn<R: Owned>(save: fn() -> R) -> ignorable R? {
  outcome = turns.take_turn(register_key, save)
  if outcome is none { say_behind() } else { say_behind.stop() }
  outcome
}

// Saves a change and returns its result, or says why it was refused.
fn try_change<R: Owned>(change: pure fn(edit Register) -> R fails Refusal) -> R? {
  try in_turn(() => some(@store.change(change)) catch refusal {
    refusals.explain(refusal)
    none
  })
}

fn attempt(change: pure fn(edit Register) fails Refusal) -> ignorable Bool {
  try_change(change) is not none
}

fn say_unsaved(outcome: Str) {
  toasts.show(
    "{outcome}, as the browser couldn't save that. Its storage may be full, or this tab may need reloading.",
    kind: :error,
  )
}

// The slot would show this even if it couldn't save it, so it's saved first.
fn save_whole(book: Register) -> Bool {
  is_saved = Storage.set(:local, register_key, json.encode(book))
  if is_saved { @store.set(book) }
  is_saved
}

// Saves a change to the approved work, or leaves every permit as it was and says `otherwise`.
fn decide(otherwise: Str, change: pure fn(edit Register) fails Refusal) {
  in_turn(() => save_decision(otherwise, change))
}

fn save_decision(otherwise: Str, change: pure fn(edit Register) fails Refusal) {
  // After a failure, the slot ignores other tabs unless it can go back to something that's saved.
  if Storage.get(:local, register_key) is none and not save_whole(copy @book) {
    say_unsaved(otherwise)
    return
  }

  before = @store.change(book => {
    was = copy book
    change(edit book)
    was
  }) catch refusal {
    refusals.explain(refusal)
    return
  }

  // The slot would go on showing the change, and include it in its next save.
  if @store.has_failed {
    @store.change(book => book = before)
    say_unsaved(otherwise)
  }
}

// Returns the number of an empty draft for tomorrow morning.
pub fn begin() -> Int? {
  period = days_ahead(irish_time.date_of(clock.now), 1, 9, 4)
  empty = Plan { booking: Booking { period, breakers: [] } }
  try_change(book => book.begin_or_reuse(empty))
}

pub fn discard(number: Int) -> Bool { attempt(book => book.discard(number)) }

// `named` has the permits whose locks the question spoke of.
pub fn reset(named: [Int]) { in_turn(() => put_samples_back(named)) }

fn put_samples_back(named: [Int]) {
  catch_up()
  if lock_holders().any(it => not named.has(it)) {
    toasts.show("Nothing was deleted, as another permit has been started meanwhile.", kind: :error)
    return
  }

  if save_whole(sample_register(irish_time.date_of(clock.now))) {
    delete_set_aside()
  } else if @has_set_aside {
    // Deleting them might make room, but they couldn't be put back if it didn't.
    toasts.show(
      "Nothing was deleted, as the browser couldn't save the samples. If its storage is full, download the permits that "
        + "couldn't be read, and then press Delete them or clear this site's data before starting over.",
      kind: :error,
      duration: 30s,
    )
  } else {
    say_unsaved("The samples weren't put back")
  }
}

// Returns what `change` does, or none if the draft can't be changed.
pub fn revise<R: Owned>(number: Int, change: pure fn(edit Plan) -> R) -> ignorable R? {
  (outcome, cleared) = try try_change(book => {
    before = book.draft(number)
    var plan = before.plan
    answer = change(edit plan)
    book.revise(number, plan)
    after = book.draft(number)
    (answer, before.signatures.standing.keys().filter(it => not after.signatures.standing.has(it)))
  })

  // The customers' sections may be far down the page from what was changed.
  if not cleared.is_empty() {
    toasts.show(
      "The exposure grew, so {customer_names(cleared)} must acknowledge again.",
      kind: :warning,
    )
  }

  outcome
}

pub fn set_breaker(number: Int, breaker: Breaker, is_open: Bool) {
  revise(number, plan => {
    listed = plan.booking.breakers
    plan.booking.breakers =
      Breaker.all.filter(it => if it == breaker { is_open } else { listed.has(it) })
  })
}

pub fn acknowledge(number: Int, customer: Customer, signed: Acknowledgment) -> Bool {
  attempt(book => book.acknowledge(number, customer, signed))
}

pub fn withdraw_acknowledgment(number: Int, customer: Customer) {
  attempt(book => book.withdraw_acknowledgment(number, customer))
}

pub fn finish(number: Int) -> Bool {
  hour = clock.present_hour()
  attempt(book => book.finish(number, hour))
}

pub fn reopen(number: Int, setback: Setback?) -> ignorable Bool {
  attempt(book => book.reopen(number, setback))
}

// `reviewed` is the register as the engineer saw it.
pub fn approve(number: Int, engineer: Str, reviewed: Register) {
  hour = clock.present_hour()
  decide("{reference(number)} wasn't approved", book => {
    is_as_reviewed = book.requests.get(number) == reviewed.requests.get(number)
      and book.approved == reviewed.approved
    if not is_as_reviewed { fail Refusal.moved_on }
    book.approve(number, engineer, hour)
  })
}

pub fn revoke(number: Int) {
  hour = clock.present_hour()
  decide("{reference(number)} wasn't revoked", book => book.revoke(number, hour))
}

fn signed_now(name: Str) -> Signoff { Signoff { name: unicode.trim(name), at: Clock.now() } }

// Another tab may have changed a permit, or given its number to another, since it was asked about.
fn check_unchanged(book: Register, seen: Permit) {
  saved =
    book.approved.permits.first_where(it => it.number == seen.number) else fail Refusal.moved_on

  // Undoing another permit's closing changes which locks a started one counts as earlier.
  stage = if seen.holds_locks() and saved.holds_locks() { saved.stage } else { seen.stage }
  if saved != (Permit { ..seen, stage }) { fail Refusal.moved_on }
}

pub fn start_work(seen: Permit, name: Str) {
  signoff = signed_now(name)
  decide("{reference(seen.number)} wasn't started", book => {
    check_unchanged(book, seen)
    book.start(seen.number, signoff)
  })
}

pub fn hand_back(seen: Permit, name: Str) {
  signoff = signed_now(name)
  decide("{reference(seen.number)} wasn't handed back", book => {
    check_unchanged(book, seen)
    book.hand_back(seen.number, signoff)
  })
}

pub fn close_unused(seen: Permit, name: Str) {
  signoff = signed_now(name)
  decide("{reference(seen.number)} wasn't closed", book => {
    check_unchanged(book, seen)
    book.close_unused(seen.number, signoff)
  })
}

// `named` has the racks that the question said would have no power.
pub fn undo_closing(seen: Permit, name: Str, named: [Rack]) {
  signoff = signed_now(name)
  decide("The closing of {reference(seen.number)} wasn't undone", book => {
    check_unchanged(book, seen)
    book.undo_closing(seen.number, signoff, named)
  })

  if seen.is_handed_back() { @doubted.push(seen.number) }
  drop_settled_doubts()
}

// The numbers of permits whose hand-back the engineer tried to undo. Their crews may be at work.
var doubted: List<Int> = []

pub live crews_not_clear =
  @work_on_site.permits.filter(it => it.is_handed_back() and @doubted.has(it.number))

// A permit may be handed back again, after an undoing or after starting over.
fn drop_settled_doubts() { @doubted = @crews_not_clear.map(it => it.number) }

task follow_the_hand_backs {
  restart on @crews_not_clear

  drop_settled_doubts()
}

pub fn confirm_crew_clear(number: Int) { @doubted.retain(it => it != number) }
