// What the page tests share. The clock begins at 09:00 on Monday 1 March 2027.
import json
import test_tabs { BrowserTab, css, open_tab, wait }
import time
import ../rules/register { Register }

pub fn acknowledge_all(tab: BrowserTab) {
  for customer in tab.texts(css(".customer:has(form) h3")) {
    tab.type("Name for {customer}", "Orla Keane")
    tab.click("Acknowledge for {customer}")
  }
}

// Finishes the sample draft as it stands, overlapping the PDU's repair.
pub fn finish_sample(tab: BrowserTab) {
  tab.click("Open B7")
  acknowledge_all(tab)
  tab.click("Finish request")
}

pub fn stage_in(tab: BrowserTab) -> Text { tab.texts(css("h1 + .badge")).join("") }

// The open question's title and detail, or nothing if there's no question.
pub fn question_in(tab: BrowserTab) -> List<Text> { tab.texts(css("dialog :is(h2, p)")) }

// Saves the samples on Monday, so that they keep their dates, and then opens a tab.
pub fn open_saved_samples(address: Str, on_tuesday_at: Str? = none) -> BrowserTab {
  first = open_tab("/")
  first.type("Company", "Dodder")
  first.close()
  if on_tuesday_at is some(clock) { wait_until(tuesday, clock) }
  open_tab(address)
}

pub const tuesday = "2027-03-02"
pub const wednesday = "2027-03-03"

pub fn wait_until(date: Str, clock: Str) {
  wait((time.parse("{date}T{clock}:01Z") else panic("a time")) - Clock.now())
}

// Comes back to a permit later. The tab is closed meanwhile, as its clock would slow the test.
pub fn return_at(tab: BrowserTab, date: Str, clock: Str, number: Int) -> BrowserTab {
  tab.close()
  wait_until(date, clock)
  open_tab("/?number={number}")
}

// This follows links, and so keeps what a reload would lose, such as an unsaved edit or a warning.
pub fn go_to(tab: BrowserTab, number: Int) {
  tab.click(css("nav a"))
  tab.click(css("tbody a", text: "WP-{number}"))
}

pub fn add_to_crew(tab: BrowserTab, name: Str) {
  tab.type("Rest of the crew", name)
  tab.press("enter")
}

// Finishes a new request for a unit that one breaker isolates.
pub fn finish_new(tab: BrowserTab, unit: Str, breaker: Str, date: Str, start: Str, length: Str) {
  tab.click("New request")
  tab.type("Equipment to service", unit)
  tab.click("Open {breaker}")
  tab.type("Date", date)
  wait(1s)
  tab.type("Start", start)
  tab.type("Length", length)
  tab.type("Work to be done", "Service")
  tab.type("Company", "Lee Power")
  tab.type("Person in charge", "Donal Hurley")
  acknowledge_all(tab)
  tab.click("Finish request")
}

// If the request has an outage, this leaves the question about it open.
pub fn press_approve(tab: BrowserTab) {
  tab.type("Site engineer", "Niamh")
  tab.click("Approve")
}

pub fn approve_outage(tab: BrowserTab) {
  press_approve(tab)
  tab.click("Approve the outage")
}

// Takes a new request all the way to approval, with or without an outage.
pub fn approve_new(tab: BrowserTab, unit: Str, breaker: Str, date: Str, start: Str, length: Str) {
  finish_new(tab, unit, breaker, date, start, length)
  press_approve(tab)
  if tab.is_visible("Approve the outage") { tab.click("Approve the outage") }
  expect stage_in(tab) == "Approved"
}

pub fn revoke_approval(tab: BrowserTab) {
  tab.click("Revoke approval")
  tab.click("Revoke")
}

pub fn discard_draft(tab: BrowserTab) {
  tab.click("Discard draft")
  tab.click("Discard")
}

pub fn start_over(tab: BrowserTab) {
  tab.click(css("nav a"))
  tab.click("Start over")
  tab.click("Delete all")
}

// Approves WP-1045 for A8 from 10:00 to 16:00 on Tuesday, beside WP-1041's 08:00 to 12:00, and
// opens one of the two at that time on Tuesday.
pub fn open_two_on_a8(clock: Str, number: Int) -> BrowserTab {
  monday = open_saved_samples("/")
  approve_new(monday, "PDU 1A", "A8", tuesday, "10:00", "6 hours")
  return_at(monday, tuesday, clock, number)
}

pub fn start_work(tab: BrowserTab) {
  tab.type("Site engineer", "Niamh Costello")
  tab.click("Start work")
  tab.click("Start")
}

pub fn locks_in(tab: BrowserTab) -> List<Text> { tab.texts(css("#locks li")) }

pub fn hand_back(tab: BrowserTab) {
  tab.type("Site engineer", "Donal Hurley")
  tab.click("Hand back")
  tab.click("The crew is clear")
}

pub fn close_unused(tab: BrowserTab) {
  tab.type("Site engineer", "Donal Hurley")
  tab.click("Close as unused")
  tab.click("The crew opened nothing")
}

pub fn undo_closing(tab: BrowserTab) {
  tab.type("Site engineer", "Niamh Costello")
  tab.click("Undo closing")
  tab.click("Undo")
}

pub fn saved_text(tab: BrowserTab) -> Text {
  tab.stored(:local, "register") else panic("a register has been saved")
}

pub fn saved_register(tab: BrowserTab) -> Register { json.decode<Register>(saved_text(tab)) }

// The tab hears this as another tab's save.
pub fn put_register(tab: BrowserTab, book: Register) {
  tab.store(:local, "register", json.encode(book))
}

pub type Stored = Map<Text, Text>

pub fn stored_in(tab: BrowserTab) -> Stored {
  Map.of(tab.stored_keys(:local), key => (key, tab.stored(:local, key) else panic("it's listed")))
}

pub fn put_in_storage(tab: BrowserTab, stored: Stored) {
  for key in tab.stored_keys(:local) + stored.keys() { tab.store(:local, key, stored.get(key)) }
}

// A tab can miss another's save in two ways, and the page answers each differently. Both of these
// take some steps on a permit in another tab.
// - Use `save_while_frozen` to test that a change is judged on the newest register. The save is in
//   the tab's storage, but the tab wasn't told, so its screen is old. Its next change reads the
//   save.
// - Use `save_ahead_of` to test that a change is refused. The save isn't in the tab's own copy of
//   the storage yet, and only the cookie's count shows that there is one.
pub fn save_while_frozen(frozen: BrowserTab, number: Int, steps: fn(BrowserTab)) {
  other = open_tab("/?number={number}", browser: "other")
  other.store(:local, "register", frozen.stored(:local, "register"))
  steps(other)
  frozen.store(:local, "register", other.stored(:local, "register"), is_heard: false)
}

// Returns what was saved, which has yet to reach `slow`. Pass that to `while_behind`.
pub fn save_ahead_of(slow: BrowserTab, number: Int, steps: fn(BrowserTab)) -> Stored {
  before = stored_in(slow)
  other = open_tab("/?number={number}")
  steps(other)
  other.close()
  ahead = stored_in(slow)
  put_in_storage(slow, before)
  ahead
}

// Takes steps in a tab before those saves reach it. Whatever it saves is the later, and so wins.
pub fn while_behind(slow: BrowserTab, ahead: Stored, steps: fn(BrowserTab)) {
  before = stored_in(slow)
  steps(slow)
  var settled = ahead
  for key, text in stored_in(slow) {
    if before.get(key) != text { settled[key] = text }
  }

  put_in_storage(slow, settled)
}
