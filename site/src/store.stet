// The register as this browser keeps it. It's changed in one of three ways, which differ in what
// happens if the browser can't save:
// - `save_edit` goes on showing the change, so that nobody loses what they typed.
// - `save_decision` takes the change back, since a crew may act on what's shown.
// - `overwrite` replaces the whole register, or else leaves it alone.
import json
import storage
import tab
import widgets/toasts
import ./clock
import ./irish_time
import ./refusals
import ./rules/register { Refusal, Register }
import ./rules/schedule { Schedule }
import ./samples { sample_register }
import ./turns

pub const register_key = "register"

live slot = storage.slot(register_key, sample_register(irish_time.date_of(clock.now)))

pub live book = @slot.value
pub live permits = @book.permits()
pub live is_unreadable = @slot.is_unreadable

// Locks are read from this. A slot that has an unsaved edit stops following the other tabs, and
// would miss the locks that they put on.
pub live work_on_site = if @slot.has_failed and @saved_work is some(saved) {
  saved
} else {
  @book.approved
}

var saved_work: Schedule? = none

live register_watcher = storage.watch(register_key, on.outside_change: catch_up())

pub fn catch_up() {
  @slot.read_again()
  saved = if @slot.has_failed { Storage.get(:local, register_key) } else { none }
  @saved_work = if saved is some(text) { json.try_decode<Register>(text)?.approved } else { none }
}

// A tab that's frozen in the background may not hear the others save.
task follow_the_locks {
  restart on tab.visible, @slot.has_failed

  catch_up()
}

// A tab that's behind may be too busy to draw for a while, so this stays until the next change.
action say_behind() {
  skip if running

  _ = await toasts.show_with_button(
    "Nothing was changed, as this tab was still catching up with another. Try again, and reload it if this goes on.",
    "OK",
    kind: :error,
    duration: 0s,
  )
}

// Every save of the register is made inside this. It returns none if the tab is behind.
pub fn unless_behind<R: Owned>(save: fn() -> R) -> ignorable R? {
  outcome = turns.take_turn(register_key, save)
  if outcome is none { say_behind() } else { say_behind.stop() }
  outcome
}

// Changes a request and returns the change's result, or says why it was refused.
pub fn save_edit<R: Owned>(change: pure fn(edit Register) -> R fails Refusal) -> ignorable R? {
  try unless_behind(() => some(@slot.change(change)) catch refusal {
    refusals.explain(refusal)
    none
  })
}

// Changes the approved work and returns true, or leaves every permit as it was and says why.
// `not_done` begins the message if the browser couldn't save.
pub fn save_decision(
  not_done: Str,
  change: pure fn(edit Register) fails Refusal,
) -> ignorable Bool {
  unless_behind(() => change_or_roll_back(not_done, change)) == true
}

fn change_or_roll_back(not_done: Str, change: pure fn(edit Register) fails Refusal) -> Bool {
  // After a failure, the slot ignores other tabs unless it can go back to something that's saved.
  if Storage.get(:local, register_key) is none and not overwrite(copy @book) {
    say_unsaved(not_done)
    return false
  }

  before = @slot.change(book => {
    was = copy book
    change(edit book)
    was
  }) catch refusal {
    refusals.explain(refusal)
    return false
  }

  if not @slot.has_failed { return true }

  // The slot would go on showing the change, and include it in its next save.
  @slot.change(book => book = before)
  say_unsaved(not_done)
  false
}

// Returns whether it was saved. Call it inside `unless_behind`.
pub fn overwrite(book: Register) -> Bool {
  // The slot would show this even if it couldn't save it, so it's saved first.
  is_saved = Storage.set(:local, register_key, json.encode(book))
  if is_saved { @slot.set(book) }
  is_saved
}

pub fn say_unsaved(not_done: Str) {
  toasts.show(
    "{not_done}, as the browser couldn't save that. Its storage may be full, or this tab may need reloading.",
    kind: :error,
  )
}
