import test_tabs { BrowserTab, css, open_tab, wait }
import ./helpers {
  approve_new, locks_in, open_saved_samples, return_at, stage_in, start_work, tuesday, wait_until,
  wednesday,
}

with test_tabs

const open_a8 = "Open and lock A8."
const refused = "The work can't start. With the breakers that are locked now, it would take more than its exposures show for this hour."

test "a permit starts in its hours, with a name and a yes, and shows who started it and when" {
  set_time_limit(120s)
  tab = open_saved_samples("/?number=1041", on_tuesday_at: "07:59")
  expect not tab.is_visible("Start work")
    and tab.is_visible("It can be started from Tue 2 Mar, 08:00.")
  wait_until(tuesday, "08:05")
  tab.type("Site engineer", " ")
  tab.click("Start work")
  expect tab.is_visible("Enter your name first.") and not tab.is_visible("Start WP-1041?")

  tab.type("Site engineer", "Niamh Costello")
  tab.click("Start work")
  expect tab.is_visible("Start WP-1041?")
  tab.press("escape")
  expect stage_in(tab) == "Approved" and locks_in(tab) == []

  start_work(tab)
  expect locks_in(tab) == [open_a8]
  tab.reload()
  tab.set_printing(each(false, true))
  expect stage_in(tab) == "In progress" and locks_in(tab) == [open_a8]
  expect tab.texts(css(".signoff")) == ["Started by Niamh Costello on Tue 2 Mar 2027, 08:05."]
}

test "only the later of two crews is told that a breaker is locked already" {
  set_time_limit(120s)
  monday = open_saved_samples("/")
  approve_new(monday, "PDU 1A", "A8", tuesday, "10:00", "6 hours")
  (first, second) = each((1041, 1045), (1045, 1041))
  earlier = return_at(monday, tuesday, "10:00", first)
  later = open_tab("/?number={second}")
  start_work(earlier)
  start_work(later)
  expect locks_in(earlier) == [open_a8]
  expect locks_in(later)
    == ["A8 is already locked for WP-{first}, and only needs this permit's lock too."]
}

test "a start is refused if an overdue permit has taken the battery from the other feed" {
  set_time_limit(120s)
  var tab = open_saved_samples("/")
  approve_new(tab, "PDU 1A", "A8", wednesday, "16:00", "2 hours")
  expect tab.texts(css(".loss-feed .rack-number")) == ["102", "103", "104"]
  tab = return_at(tab, wednesday, "08:00", 1042)
  start_work(tab)
  expect locks_in(tab) == ["Open and lock B3.", "Open and lock B4.", "Open and lock B5."]

  tab = return_at(tab, wednesday, "16:05", 1045)
  start_work(tab)
  expect tab.is_visible(
    "{refused} Racks 102, 103 and 104 would have one feed and no battery. WP-1042 is overdue."
  )
  expect stage_in(tab) == "Approved" and locks_in(tab) == []
}

test "a yes that comes as the hours end doesn't start the work, which has then expired" {
  tab = open_saved_samples("/?number=1041", on_tuesday_at: "11:59")
  tab.type("Site engineer", "Niamh Costello")
  tab.click("Start work")
  wait(1m)
  tab.click("Start")
  expect tab.is_visible("The work period has already ended.")
  expect stage_in(tab) == "Expired" and not tab.is_visible("Start work")
}

test "a start that can't be saved doesn't happen" {
  tab = open_saved_samples("/?number=1041", on_tuesday_at: "08:05")
  tab.set_storage_full(true)
  start_work(tab)
  expect tab.has_text(css("body"), "WP-1041 wasn't started")
  if each(false, true) { tab.reload() }
  expect stage_in(tab) == "Approved" and not tab.has_text(css("body"), "Open and lock")
}

test "of two engineers who are asked at once, only the first to say yes starts the work" {
  first = open_saved_samples("/?number=1041", on_tuesday_at: "08:05")
  second = open_tab("/?number=1041")
  second.type("Site engineer", "Donal")
  second.click("Start work")
  start_work(first)
  second.click("Start")
  expect second.is_visible("That permit has changed since you last saw it.")
  expect second.texts(css(".signoff")) == ["Started by Niamh Costello on Tue 2 Mar 2027, 08:05."]
}
