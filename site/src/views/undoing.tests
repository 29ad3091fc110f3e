import test_tabs { BrowserTab, css, open_tab, wait }
import time
import ../rules/permit { Signoff }
import ../rules/plant { Rack }
import ../rules/register { Register }
import ./helpers {
  approve_new, close_unused, finish_new, finish_sample, go_to, hand_back, locks_in,
  open_saved_samples, open_two_on_a8, press_approve, put_register, question_in, return_at,
  save_ahead_of, saved_register, stage_in, start_over, start_work, tuesday, undo_closing, wednesday,
  while_behind,
}

with test_tabs

const open_a8 = "Open and lock A8."
const a8_is_free = "A8 is free to close."

const first_steps: List<Text> = [
  "Started by Niamh Costello on Tue 2 Mar 2027, 08:05.",
  "Handed back by Donal Hurley on Tue 2 Mar 2027, 09:20.",
  "Closing undone by Niamh Costello on Tue 2 Mar 2027, 09:25.",
]

// The last version of the page that had no undoing saved this, after the first two of those steps.
const saved_earlier: Str = embed "handed_back_before_undoing.json"

fn record_in(tab: BrowserTab) -> List<Text> { tab.texts(css(".signoff")) }

// Starts WP-1041 at 08:05 on Tuesday, hands it back at 09:20, and comes back to it at `clock`.
fn open_handed_back(clock: Str) -> BrowserTab {
  start_and_hand_back(open_saved_samples("/"), clock)
}

fn start_and_hand_back(monday: BrowserTab, clock: Str) -> BrowserTab {
  var tab = return_at(monday, tuesday, "08:05", 1041)
  start_work(tab)
  tab = return_at(tab, tuesday, "09:20", 1041)
  hand_back(tab)
  return_at(tab, tuesday, clock, 1041)
}

fn open_saved_earlier() -> BrowserTab {
  tab = open_saved_samples("/?number=1041", on_tuesday_at: "09:25")
  tab.store(:local, "register", saved_earlier)
  tab.reload()
  tab
}

test "undoing a hand-back puts the lock on again, even in a register that was saved earlier" {
  set_time_limit(120s)
  tab = if each(true, false) { open_handed_back("09:25") } else { open_saved_earlier() }
  expect stage_in(tab) == "Closed" and record_in(tab) == first_steps[..2]

  undo_closing(tab)
  expect stage_in(tab) == "In progress" and locks_in(tab) == [open_a8]
  expect tab.texts(css(".hour")) == ["08", "09", "10", "11"]
  expect tab.has_text(css("#hourly"), "11:00–12:00")
  expect tab.texts(css("#signers dd"))
    == ["Deirdre Walsh", "Saoirse Quinn", "Tom Redmond"].map(it => "Acknowledged by {it}")
  tab.reload()
  expect record_in(tab) == first_steps and tab.is_visible("Approved by Niamh Costello")

  tab.visit("/?all=true")
  expect tab.texts(css("#site-now .locks li")) == ["A8 is locked for WP-1041"]
  expect tab.texts(css("#site-now .loss-power .rack-number")) == ["101"]
}

test "a permit can be closed and undone again, and its record keeps every step" {
  set_time_limit(120s)
  var tab = open_handed_back("09:25")
  undo_closing(tab)
  tab = return_at(tab, tuesday, "10:10", 1041)
  hand_back(tab)
  tab = return_at(tab, tuesday, "10:15", 1041)
  undo_closing(tab)
  tab = return_at(tab, tuesday, "12:00", 1041)
  expect stage_in(tab) == "Overdue" and tab.has_text(css("#overdue"), "WP-1041 is overdue")

  tab = return_at(tab, tuesday, "12:20", 1041)
  hand_back(tab)
  expect stage_in(tab) == "Closed" and not tab.is_visible("Undo closing")
  for is_printing in [false, true] {
    tab.set_printing(is_printing)
    expect record_in(tab)
      == first_steps + [
        "Handed back by Donal Hurley on Tue 2 Mar 2027, 10:10.",
        "Closing undone by Niamh Costello on Tue 2 Mar 2027, 10:15.",
        "Handed back by Donal Hurley on Tue 2 Mar 2027, 12:20.",
      ]
  }
}

fn backup_lost_on_1043(tab: BrowserTab) -> Text {
  tab.visit("/?number=1043")
  expect stage_in(tab) == "Awaiting review"
  expect tab.count(css("#signers dd"), showing: "Acknowledged by") == 5
  count = tab.texts(css(".totals dd"))[1]
  tab.visit("/?number=1042")
  count
}

test "a permit that was closed as unused is approved again, and can be started" {
  set_time_limit(120s)
  var tab = return_at(open_saved_samples("/"), wednesday, "09:15", 1042)
  expect backup_lost_on_1043(tab) == "11"
  close_unused(tab)
  expect backup_lost_on_1043(tab) == "10"

  tab = return_at(tab, wednesday, "11:00", 1042)
  undo_closing(tab)
  expect stage_in(tab) == "Approved" and locks_in(tab) == []
  expect not tab.is_visible("Revoke approval")
  expect backup_lost_on_1043(tab) == "11"

  tab = return_at(tab, wednesday, "11:05", 1042)
  start_work(tab)
  expect stage_in(tab) == "In progress"
    and record_in(tab) == [
      "Closed as unused by Donal Hurley on Wed 3 Mar 2027, 09:15.",
      "Closing undone by Niamh Costello on Wed 3 Mar 2027, 11:00.",
      "Started by Niamh Costello on Wed 3 Mar 2027, 11:05.",
    ]
}

fn signed_on(date: Str, clock: Str) -> Signoff {
  Signoff { name: "Niamh", at: time.parse("{date}T{clock}:00Z") else panic("a time") }
}

test "a permit whose closing was undone can't be revoked with the clock put back to Monday" {
  tab = open_saved_samples("/?number=1042")
  expect tab.is_visible("Revoke approval")
  var book = saved_register(tab)
  book.close_unused(1042, signed_on(wednesday, "09:15"))
  book.undo_closing(1042, signed_on(wednesday, "11:00"), Rack.all)
  put_register(tab, book)

  expect stage_in(tab) == "Approved" and not tab.is_visible("Revoke approval")
  expect tab.is_visible("It can't be revoked, as it has been closed before.")
}

test "of two closings on one breaker, the second to be undone finds it locked" {
  set_time_limit(120s)
  var second = open_two_on_a8("08:00", 1041)
  start_work(second)
  second = return_at(second, tuesday, "10:00", 1045)
  start_work(second)
  second = return_at(second, tuesday, "10:30", 1045)
  first = open_tab("/?number=1041")
  hand_back(first)
  hand_back(second)
  expect locks_in(first) == [a8_is_free] and locks_in(second) == [a8_is_free]

  wait(5m)
  undo_closing(first)
  expect locks_in(second) == ["Leave A8 open for WP-1041."]
  wait(5m)
  undo_closing(second)
  expect locks_in(first) == [open_a8]
  expect locks_in(second)
    == ["A8 is already locked for WP-1041, and only needs this permit's lock too."]
  expect first.count(css("#shared-breakers")) == 1 and second.count(css("#shared-breakers")) == 1
}

fn expect_still_closed(tab: BrowserTab) {
  expect stage_in(tab) == "Closed" and record_in(tab) == first_steps[..2]
}

test "a closing stands without a name, a yes or a save, and once the hours have ended" {
  set_time_limit(120s)
  var tab = open_handed_back("09:25")
  tab.type("Site engineer", " ")
  tab.click("Undo closing")
  expect tab.is_visible("Enter your name first.")
    and not tab.is_visible("Undo the closing of WP-1041?")
  expect_still_closed(tab)

  tab.type("Site engineer", "Niamh Costello")
  tab.click("Undo closing")
  expect tab.is_visible("Undo the closing of WP-1041?")
  tab.click("Cancel")
  expect_still_closed(tab)

  tab.set_storage_full(true)
  always(() => stage_in(tab) == "Closed", () => undo_closing(tab))
  expect tab.has_text(css("body"), "The closing of WP-1041 wasn't undone")
  expect_still_closed(tab)
  if each(false, true) { tab.reload() }
  expect_still_closed(tab)

  // A later save doesn't bring it about either.
  tab.set_storage_full(false)
  tab.click("New request")

  tab = return_at(tab, tuesday, "11:59", 1041)
  expect_still_closed(tab)
  tab.type("Site engineer", "Niamh Costello")
  tab.click("Undo closing")
  wait(1m)
  tab.click("Undo")
  expect tab.is_visible("The work period has already ended.") and not tab.is_visible("Undo closing")
  expect_still_closed(tab)
}

test "a closing isn't undone over work that was approved on the other feed meanwhile" {
  set_time_limit(120s)
  tab = open_handed_back("09:25")
  approve_new(tab, "PDU 1B", "B8", tuesday, "11:00", "2 hours")
  tab.visit("/?number=1041")
  stored = tab.stored(:local, "register")
  undo_closing(tab)
  expect tab.is_visible(
    "The closing can't be undone, so get its crew clear of the equipment. From Tue 2 Mar, 11:00, WP-1041 and WP-1045 together would take more than was accepted on them. Racks 102, 103 and 104 would have no power. To go on, the crew makes a new request."
  )
  expect_still_closed(tab)
  expect tab.stored(:local, "register") == stored
}

test "a closing is undone beside work on another row, which keeps its approval through a reload" {
  set_time_limit(120s)
  tab = open_handed_back("09:25")
  approve_new(tab, "PDU 2A", "A9", tuesday, "11:00", "2 hours")
  tab.visit("/?number=1041")
  undo_closing(tab)
  tab.reload()
  expect stage_in(tab) == "In progress"

  tab.visit("/?number=1045")
  expect stage_in(tab) == "Approved" and tab.has_text(css("#other-work"), "08:00–12:00")
  (here, elsewhere) = ("Acknowledged by Orla Keane", "Acknowledged on another permit")
  expect tab.texts(css("#signers dd")) == [elsewhere, here, elsewhere, elsewhere, here]
}

test "undoing sends back a request that was finished for the freed hours" {
  set_time_limit(120s)
  tab = open_handed_back("09:25")
  contractor = open_tab("/?number=1044")
  finish_sample(contractor)
  expect stage_in(contractor) == "Awaiting review"

  undo_closing(tab)
  expect stage_in(contractor) == "Sent back"
  expect contractor.has_text(css("#setback"), "had its closing undone")
  expect contractor.has_text(css("#signed"), "2 of 5") and contractor.count(css(".cleared")) == 3
}

test "a lock doesn't go back on if an overdue permit has the other feed open" {
  set_time_limit(120s)
  var tab = open_saved_samples("/")
  approve_new(tab, "PDU 1B", "B8", tuesday, "08:00", "1 hour")
  tab = return_at(tab, tuesday, "08:05", 1045)
  start_work(tab)
  tab.visit("/?number=1041")
  start_work(tab)
  tab = return_at(tab, tuesday, "09:20", 1041)
  hand_back(tab)

  undo_closing(tab)
  expect tab.is_visible(
    "The closing can't be undone, so get its crew clear of the equipment. With the breakers that are locked now, it would take more than its exposures show for this hour. Racks 102, 103 and 104 would have no power. WP-1045 is overdue."
  )
  expect_still_closed(tab)
}

// WP-1045 is acknowledged on Monday, for an outage with WP-1041. This tab is at WP-1041 at 09:25.
fn open_with_other_feed_finished(length: Str) -> BrowserTab {
  monday = open_saved_samples("/")
  finish_new(monday, "PDU 1B", "B8", tuesday, "10:00", length)
  start_and_hand_back(monday, "09:25")
}

fn approve_in_another_tab(number: Int) {
  other = open_tab("/?number={number}")
  press_approve(other)
  expect stage_in(other) == "Approved"
  other.close()
}

// Opens the question, and returns what it says after the words that it always has.
fn ask_to_undo(tab: BrowserTab) -> Text {
  tab.type("Site engineer", "Niamh Costello")
  tab.click("Undo closing")
  (_, rest) = tab.texts(css("dialog p"))[0].cut_text("must acknowledge again.")
  (rest else panic("the question has those words")).trim()
}

fn warnings_in(tab: BrowserTab) -> List<Text> { tab.texts(css("#crew-not-clear strong")) }

const get_clear = "Get the crew clear before A8 is closed"
const wait_for_crew = "Leave A8 open until the crew of WP-1041 is confirmed clear."

const one_rack = "Rack 101 would have no power in the hours that are left."
const four_racks = "Racks 101, 102, 103 and 104 would have no power in the hours that are left. The other approved work in those hours is WP-1045."

test "the question names the racks that would have no power, and the other work" {
  set_time_limit(120s)
  var tab = open_with_other_feed_finished("2 hours")
  approve_in_another_tab(1045)
  tab = return_at(tab, tuesday, "10:00", 1045)
  start_work(tab)
  tab = return_at(tab, tuesday, "10:05", 1041)
  expect ask_to_undo(tab) == four_racks
  tab.click("Cancel")
  expect stage_in(tab) == "Closed" and locks_in(tab) == [a8_is_free]

  undo_closing(tab)
  expect stage_in(tab) == "In progress" and tab.texts(css(".totals dd"))[0] == "4"
}

test "a yes is refused if a rack that the question didn't name would now lose power" {
  set_time_limit(120s)
  tab = open_with_other_feed_finished("2 hours")
  expect ask_to_undo(tab) == one_rack
  approve_in_another_tab(1045)
  tab.click("Undo")
  expect_still_closed(tab)
  expect tab.has_text(
    css("body"),
    "Racks 102, 103 and 104 would now have no power, which the question didn't say.",
  )
  expect warnings_in(tab) == [get_clear]

  expect ask_to_undo(tab) == four_racks
  tab.click("Undo")
  expect stage_in(tab) == "In progress" and warnings_in(tab) == []
  hand_back(tab)
  expect warnings_in(tab) == [] and locks_in(tab) == [a8_is_free]
}

test "the question leaves out hours that are over, and an overdue permit's outage" {
  set_time_limit(120s)
  var tab = open_with_other_feed_finished("1 hour")
  approve_in_another_tab(1045)
  tab = return_at(tab, tuesday, "11:05", 1041)
  expect ask_to_undo(tab) == one_rack
  tab.click("Undo")
  expect stage_in(tab) == "In progress"

  tab = return_at(tab, wednesday, "09:15", 1042)
  close_unused(tab)
  expect ask_to_undo(tab) == ""
}

test "after a refused undoing, the breaker isn't free until the crew is confirmed clear" {
  set_time_limit(120s)
  tab = open_handed_back("09:25")
  approve_new(tab, "PDU 1B", "B8", tuesday, "11:00", "2 hours")
  go_to(tab, 1041)
  undo_closing(tab)
  wait(1m)
  tab.click(css("nav a"))
  expect tab.is_visible("There are no locks on any breaker.")
  go_to(tab, 1041)
  expect_still_closed(tab)
  for is_printing in [true, false] {
    tab.set_printing(is_printing)
    expect warnings_in(tab) == [get_clear] and locks_in(tab) == [wait_for_crew]
  }

  tab.click("Confirm that the crew is clear")
  tab.click("Cancel")
  expect locks_in(tab) == [wait_for_crew]
  tab.click("Confirm that the crew is clear")
  tab.click("The crew is clear")
  expect warnings_in(tab) == [] and locks_in(tab) == [a8_is_free]
  expect_still_closed(tab)
}

// This is quicker than taking the steps on the page.
fn work_until(edit book: Register, number: Int, start: Str, end: Str?) {
  book.start(number, signed_on(tuesday, start))
  if end is some(clock) { book.hand_back(number, signed_on(tuesday, clock)) }
}

// Whatever can come between the question and the undoing.
type Hitch = clash | overdue_lock | new_outage | hours_ended | closed_again | storage_full | behind

// WP-1041 and WP-1045 have both been handed back from A8, and it's a minute before the hour.
fn open_before(hitch: Hitch) -> BrowserTab {
  monday = open_saved_samples("/")
  approve_new(monday, "PDU 1A", "A8", tuesday, "08:00", "1 hour")
  if hitch == :overdue_lock {
    approve_new(monday, "PDU 1B", "B8", tuesday, "09:00", "1 hour")
  }

  if hitch == :new_outage {
    finish_new(monday, "PDU 1B", "B8", tuesday, "11:00", "1 hour")
  }

  var book = saved_register(monday)
  work_until(edit book, 1045, "08:00", "08:30")
  work_until(edit book, 1041, "08:05", "09:20")
  if hitch == :overdue_lock { work_until(edit book, 1046, "09:30", none) }
  put_register(monday, book)
  return_at(monday, tuesday, if hitch == :hours_ended { "11:59" } else { "09:59" }, 1041)
}

fn say_yes_despite(tab: BrowserTab, hitch: Hitch) {
  match hitch {
    :clash => approve_new(open_tab("/"), "PDU 1B", "B8", tuesday, "11:00", "1 hour")
    :overdue_lock | :hours_ended => wait(1m)
    :new_outage => approve_in_another_tab(1046)
    :closed_again => {
      other = open_tab("/?number=1041")
      undo_closing(other)
      hand_back(other)
    }
    :storage_full => tab.set_storage_full(true)
    :behind => {
      ahead = save_ahead_of(tab, 1044, other => other.type("Company", "L"))
      while_behind(tab, ahead, it => it.click("Undo"))
      return
    }
  }

  tab.click("Undo")
}

test "whatever stops the undoing of a hand-back, no permit calls its breaker free" {
  set_time_limit(240s)
  hitch = each(Hitch.all)
  tab = open_before(hitch)
  _ = ask_to_undo(tab)
  say_yes_despite(tab, hitch)
  expect stage_in(tab) == "Closed" and locks_in(tab) == [wait_for_crew]
  expect warnings_in(tab) == [get_clear]
  go_to(tab, 1045)
  expect locks_in(tab) == [wait_for_crew] and warnings_in(tab) == []
}

test "the warning ends when another tab undoes the closing, and doesn't come back" {
  set_time_limit(120s)
  tab = open_saved_earlier()
  _ = ask_to_undo(tab)
  say_yes_despite(tab, :behind)
  expect warnings_in(tab) == [get_clear]
  other = open_tab("/?number=1041")
  undo_closing(other)
  hand_back(other)
  expect warnings_in(tab) == [] and locks_in(tab) == [a8_is_free]
}

test "with no outage, the question still names the other work in the hours that are left" {
  set_time_limit(120s)
  monday = open_saved_samples("/")
  approve_new(monday, "PDU 2A", "A9", wednesday, "12:00", "2 hours")
  tab = return_at(monday, wednesday, "09:15", 1042)
  close_unused(tab)
  _ = ask_to_undo(tab)
  expect question_in(tab) == [
    "Undo the closing of WP-1042?",
    "It will be Approved again, and count for all its booked hours. If a request's exposure grows, its customers must acknowledge again. The other approved work in the hours that are left is WP-1045.",
  ]
  tab.click("Undo")
  expect stage_in(tab) == "Approved"
}

test "the warning covers each of a permit's breakers, in that tab only and until it's reloaded" {
  set_time_limit(120s)
  var tab = return_at(open_saved_samples("/"), wednesday, "08:05", 1042)
  start_work(tab)
  tab = return_at(tab, wednesday, "09:20", 1042)
  hand_back(tab)
  tab.set_storage_full(true)
  undo_closing(tab)
  tab.click("Confirm that the crew is clear")
  expect question_in(tab)[0] == "Is the crew of WP-1042 clear?"
  tab.click("Cancel")

  breakers = ["B3", "B4", "B5"]
  expect warnings_in(tab) == ["Get the crew clear before any of B3, B4 and B5 is closed"]
  expect locks_in(tab)
    == breakers.map(it => "Leave {it} open until the crew of WP-1042 is confirmed clear.")

  all_free = breakers.map(it => "{it} is free to close.")
  other = open_tab("/?number=1042")
  expect warnings_in(other) == [] and locks_in(other) == all_free
  tab.reload()
  expect warnings_in(tab) == [] and locks_in(tab) == all_free
}

test "with full storage, an unused permit stays closed, and there is no warning about its crew" {
  set_time_limit(120s)
  tab = return_at(open_saved_samples("/"), wednesday, "09:15", 1042)
  close_unused(tab)
  tab.set_storage_full(true)
  undo_closing(tab)
  expect stage_in(tab) == "Closed" and record_in(tab).size == 1 and warnings_in(tab) == []
  expect tab.has_text(css("body"), "The closing of WP-1042 wasn't undone")

  start_over(tab)
  expect tab.texts(css("[data-kind]"))
    .any(it => it.starts_with("The samples weren't put back, as the browser couldn't save that."))
  go_to(tab, 1042)
  expect stage_in(tab) == "Closed"
}

test "a yes that comes after another tab's undoing leaves no warning for the next hand-back" {
  set_time_limit(120s)
  tab = open_saved_earlier()
  _ = ask_to_undo(tab)
  undo_closing(open_tab("/?number=1041"))
  tab.click("Undo")
  expect tab.is_visible("That permit has changed since you last saw it.")
  hand_back(tab)
  expect warnings_in(tab) == [] and locks_in(tab) == [a8_is_free]
}

test "the list of breakers turns red for a lock or a crew, but not for unreadable permits" {
  set_time_limit(120s)
  tab = open_before(:storage_full)
  red = css("#locks.is-danger")
  expect tab.count(red) == 0
  tab.store(:local, "register.unread", "damaged")
  expect locks_in(tab)[0].contains("couldn't be read") and tab.count(red) == 0

  _ = ask_to_undo(tab)
  say_yes_despite(tab, :storage_full)
  expect locks_in(tab) == [wait_for_crew] and tab.count(red) == 1

  tab.set_storage_full(false)
  undo_closing(tab)
  go_to(tab, 1045)
  expect locks_in(tab) == ["Leave A8 open for WP-1041."] and tab.count(red) == 1
}
