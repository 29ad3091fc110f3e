import test_tabs { BrowserTab, css, open_tab, wait }
import ./helpers {
  acknowledge_all, approve_new, close_unused, hand_back, locks_in, open_saved_samples,
  open_two_on_a8, question_in, return_at, stage_in, start_work, tuesday, wait_until, wednesday,
}

with test_tabs

const open_a8 = "Open and lock A8."
const a8_is_free = "A8 is free to close."
const refused = "The work can't start. With the breakers that are locked now, it would take more than its exposures show for this hour."

test "a permit starts in its hours, with a name and a yes, and shows who started it and when" {
  set_time_limit(120s)
  tab = open_saved_samples("/?number=1041", on_tuesday_at: "07:59")
  expect not tab.is_visible("Start work")
    and tab.is_visible("It can be started from Tue 2 Mar, 08:00.")
  wait_until(tuesday, "08:05")
  tab.type("Site engineer", " ")
  tab.click("Start work")
  expect tab.is_visible("Enter your name first.") and not tab.is_visible("Start WP-1041?")

  tab.type("Site engineer", "Niamh Costello")
  tab.click("Start work")
  expect tab.is_visible("Start WP-1041?")
  tab.press("escape")
  expect stage_in(tab) == "Approved" and locks_in(tab) == []

  start_work(tab)
  expect locks_in(tab) == [open_a8]
  tab.reload()
  tab.set_printing(each(false, true))
  expect stage_in(tab) == "In progress" and locks_in(tab) == [open_a8]
  expect tab.texts(css(".signoff")) == ["Started by Niamh Costello on Tue 2 Mar 2027, 08:05."]
}

test "only the later of two crews is told that a breaker is locked already" {
  set_time_limit(120s)
  (first, second) = each((1041, 1045), (1045, 1041))
  earlier = open_two_on_a8("10:00", first)
  later = open_tab("/?number={second}")
  start_work(earlier)
  start_work(later)
  expect locks_in(earlier) == [open_a8]
  expect locks_in(later)
    == ["A8 is already locked for WP-{first}, and only needs this permit's lock too."]
}

test "a start is refused if an overdue permit has taken the battery from the other feed" {
  set_time_limit(120s)
  var tab = open_saved_samples("/")
  approve_new(tab, "PDU 1A", "A8", wednesday, "16:00", "2 hours")
  expect tab.texts(css(".loss-feed .rack-number")) == ["102", "103", "104"]
  tab = return_at(tab, wednesday, "08:00", 1042)
  start_work(tab)
  expect locks_in(tab) == ["Open and lock B3.", "Open and lock B4.", "Open and lock B5."]

  tab = return_at(tab, wednesday, "16:05", 1045)
  start_work(tab)
  expect tab.is_visible(
    "{refused} Racks 102, 103 and 104 would have one feed and no battery. WP-1042 is overdue."
  )
  expect stage_in(tab) == "Approved" and locks_in(tab) == []
}

test "a yes that comes as the hours end doesn't start the work, which has then expired" {
  set_time_limit(120s)
  tab = open_saved_samples("/?number=1041", on_tuesday_at: "11:59")
  tab.type("Site engineer", "Niamh Costello")
  tab.click("Start work")
  wait(1m)
  tab.click("Start")
  expect tab.is_visible("The work period has already ended.")
  expect stage_in(tab) == "Expired" and not tab.is_visible("Start work")
}

fn stage_after_a_later_save(tab: BrowserTab) -> Text {
  tab.set_storage_full(false)
  tab.click("New request")
  tab.visit("/?number=1041")
  stage_in(tab)
}

test "a start that can't be saved doesn't happen" {
  set_time_limit(120s)
  tab = open_saved_samples("/?number=1041", on_tuesday_at: "08:05")
  tab.set_storage_full(true)
  start_work(tab)
  expect tab.has_text(css("body"), "WP-1041 wasn't started")
  if each(false, true) { tab.reload() }
  expect stage_in(tab) == "Approved" and not tab.has_text(css("body"), "Open and lock")
  expect stage_after_a_later_save(tab) == "Approved"
}

test "of two engineers who are asked at once, only the first to say yes starts the work" {
  set_time_limit(120s)
  first = open_saved_samples("/?number=1041", on_tuesday_at: "08:05")
  second = open_tab("/?number=1041")
  second.type("Site engineer", "Donal")
  second.click("Start work")
  start_work(first)
  second.click("Start")
  expect second.is_visible("That permit has changed since you last saw it.")
  expect second.texts(css(".signoff")) == ["Started by Niamh Costello on Tue 2 Mar 2027, 08:05."]
}

test "a permit that's handed back early frees its later hours, and clears no acknowledgment" {
  set_time_limit(120s)
  (clock, end, still_shared) = each(("09:20", "10:00", List<Text>()), ("10:00", "11:00", ["10"]))
  var tab = open_saved_samples("/")
  tab.click("Open B7")
  acknowledge_all(tab)
  expect tab.count(css(".rack.loss-power")) == 5

  tab = return_at(tab, tuesday, "08:00", 1041)
  start_work(tab)
  tab = return_at(tab, tuesday, clock, 1041)
  hand_back(tab)
  tab.set_printing(true)
  expect stage_in(tab) == "Closed" and locks_in(tab) == [a8_is_free]
  expect tab.texts(css(".signoff")) == [
    "Started by Niamh Costello on Tue 2 Mar 2027, 08:00.",
    "Handed back by Donal Hurley on Tue 2 Mar 2027, {clock}.",
  ]
  expect tab.has_text(css("#facts"), "08:00–12:00") and tab.count(css("#signers dd")) == 3
  expect tab.has_text(css("#irrevocable"), "It counts until Tue 2 Mar, {end}.")
  expect tab.texts(css(".hour")) == ["08", "09"] + still_shared
  expect tab.has_text(css("#hourly"), "09:00–10:00") and not tab.has_text(css("#hourly"), "{end}–")

  tab.set_printing(false)
  tab.visit("/?number=1044")
  expect tab.has_text(css("#signed"), "5 of 5")
  expect tab.texts(css(".hour:has(.other-work)")) == still_shared
  for rack in 101..=104 {
    expect tab.texts(css(`.hour:has([data-tip="Rack ` + "{rack}" + `: No power"])`)) == still_shared
  }

  if still_shared.is_empty() {
    expect tab.texts(css(".loss-power .rack-number")) == ["204"]
  } else {
    expect tab.has_text(css("#other-work"), "WP-1041 opens A8 on Tue 2 Mar, 08:00–11:00.")
  }
}

fn start_first_of_two_on_a8() -> BrowserTab {
  tab = open_two_on_a8("08:00", 1041)
  start_work(tab)
  tab
}

test "a shared breaker stays open until both permits have been handed back" {
  set_time_limit(120s)
  var tab = return_at(start_first_of_two_on_a8(), tuesday, "10:00", 1045)
  start_work(tab)
  expect locks_in(tab)
    == ["A8 is already locked for WP-1041, and only needs this permit's lock too."]
  expect tab.count(css("#shared-breakers")) == 1

  tab = return_at(tab, tuesday, "11:30", 1041)
  hand_back(tab)
  expect locks_in(tab) == ["Leave A8 open for WP-1045."] and tab.count(css("#shared-breakers")) == 0
  tab.visit("/?number=1045")
  expect stage_in(tab) == "In progress" and tab.count(css("#shared-breakers")) == 0

  tab = return_at(tab, tuesday, "15:00", 1045)
  first = open_tab("/?number=1041")
  hand_back(tab)
  expect locks_in(tab) == [a8_is_free] and locks_in(first) == [a8_is_free]
}

test "a breaker that was free to close has to stay open once another permit starts" {
  set_time_limit(120s)
  var first = return_at(start_first_of_two_on_a8(), tuesday, "09:30", 1041)
  hand_back(first)
  first = return_at(first, tuesday, "10:00", 1041)
  expect locks_in(first) == [a8_is_free]

  second = open_tab("/?number=1045")
  start_work(second)
  expect locks_in(second) == [open_a8] and locks_in(first) == ["Leave A8 open for WP-1045."]
}

test "a permit that's closed as unused counts to the end of that hour, and one that's left expires" {
  set_time_limit(120s)
  tab = return_at(open_saved_samples("/"), wednesday, "09:15", 1043)
  expect tab.texts(css(".totals dd"))[1] == "11"
  tab.visit("/?number=1042")
  tab.click("Close as unused")
  expect tab.is_visible("Enter your name first.") and tab.is_visible("Start work")

  close_unused(tab)
  expect stage_in(tab) == "Closed" and tab.texts(css(".hour")) == ["08", "09"]
  expect tab.texts(css(".signoff"))
    == ["Closed as unused by Donal Hurley on Wed 3 Mar 2027, 09:15."]
  expect not tab.is_visible("Start work") and not tab.is_visible("Revoke approval")

  tab.visit("/?number=1043")
  expect stage_in(tab) == "Awaiting review" and tab.texts(css(".totals dd"))[1] == "10"
  expect tab.count(css("#signers dd"), showing: "Acknowledged by") == 5

  tab.visit("/?number=1041")
  expect stage_in(tab) == "Expired"
    and locks_in(tab) == []
    and not tab.is_visible("Close as unused")
  tab.visit("/?all=true")
  expect tab.texts(css("tbody .badge")) == ["Draft", "Awaiting review", "Closed", "Expired"]
  expect tab.attribute(css(".week .closed"), "data-tip")
    == "WP-1042 · Closed · Wed 3 Mar 2027, 08:00–10:00"
}

test "a closed permit still lists a customer who was exposed only in the hours that it gave up" {
  set_time_limit(120s)
  monday = open_saved_samples("/")
  approve_new(monday, "PDU 2A", "A9", tuesday, "06:00", "4 hours")
  tab = return_at(monday, tuesday, "06:00", 1045)
  close_unused(tab)
  expect tab.texts(css(".totals dd")) == ["0", "3", "2", "1"]
  expect tab.count(css("#signers dd"), showing: "Acknowledged by Orla Keane") == 5
}

test "a hand-back that can't be saved leaves the lock on" {
  set_time_limit(120s)
  tab = open_saved_samples("/?number=1041", on_tuesday_at: "08:05")
  start_work(tab)
  tab.set_storage_full(true)
  always(() => not tab.has_text(css("body"), "free to close"), () => hand_back(tab))
  expect tab.has_text(css("body"), "WP-1041 wasn't handed back")
  if each(false, true) { tab.reload() }
  expect stage_in(tab) == "In progress" and locks_in(tab) == [open_a8]
  expect stage_after_a_later_save(tab) == "In progress"
}

test "a permit isn't closed as unused if that can't be saved, or if it has just been started" {
  set_time_limit(120s)
  tab = open_saved_samples("/?number=1041", on_tuesday_at: "08:05")
  tab.set_storage_full(true)
  close_unused(tab)
  expect stage_in(tab) == "Approved" and tab.has_text(css("body"), "WP-1041 wasn't closed")

  tab.set_storage_full(false)
  tab.click("Close as unused")
  start_work(open_tab("/?number=1041"))
  tab.click("The crew opened nothing")
  expect stage_in(tab) == "In progress"
    and tab.is_visible("That permit has changed since you last saw it.")
}

test "each step asks its own question, takes a name of its own, and moves the focus" {
  set_time_limit(120s)
  tab = return_at(open_saved_samples("/"), wednesday, "08:05", 1042)
  tab.type("Site engineer", "Niamh Costello")
  tab.click("Close as unused")
  expect question_in(tab) == [
    "Close WP-1042 as unused?",
    "Confirm that its crew opened nothing. It can't then be started, unless that's undone.",
  ]
  tab.click("Cancel")

  tab.click("Start work")
  expect question_in(tab)
    == ["Start WP-1042?", "It will have a lock on B3, B4 and B5 until it's handed back."]
  tab.click("Start")
  expect tab.is_focused(css("#heading")) and tab.value("Site engineer") == ""

  tab.click("Hand back")
  expect tab.is_visible("Enter your name first.") and question_in(tab) == []
  expect tab.is_focused("Site engineer")

  tab.type("Site engineer", "Donal Hurley")
  tab.click("Hand back")
  expect question_in(tab)
    == ["Hand back WP-1042?", "Confirm that its crew is clear. Its locks then come off."]
  tab.click("The crew is clear")
  expect locks_in(tab) == ["B3", "B4", "B5"].map(it => "{it} is free to close.")
  expect tab.is_focused(css("#heading")) and tab.value("Site engineer") == ""
}
