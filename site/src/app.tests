import test_tabs { BrowserTab, css, open_tab, wait }
import ./views/helpers {
  acknowledge_all, approve_new, close_unused, discard_draft, hand_back, locks_in,
  open_saved_samples, press_approve, return_at, revoke_approval, saved_register, saved_text,
  stage_in, start_over, start_work, undo_closing, wait_until,
}

with test_tabs

test "a request goes from an empty form to approval" {
  tab = open_tab("/")
  tab.click("New request")
  expect tab.texts(css("h1")) == ["Work permit WP-1045"] and tab.value("Company") == ""
  tab.type("Equipment to service", "UPS A")
  for breaker in ["A4", "A3", "A5"] { tab.click("Open {breaker}") }
  tab.click("Move clear of it, to Tue 2 Mar, 12:00")
  tab.type("Work to be done", "Annual service")
  tab.type("Company", "Lee Power")
  tab.type("Person in charge", "Donal Hurley")
  expect tab.texts(css(".customer li")) == ["No battery Rack 101 Tue 2 Mar, 12:00–16:00"]
  acknowledge_all(tab)
  tab.click("Finish request")
  press_approve(tab)
  tab.reload()
  expect stage_in(tab) == "Approved"
}

test "the register lists every permit, with its worst hour" {
  tab = open_tab("/")
  tab.click("All permits 1 to review")
  expect tab.texts(css("tbody tr")) == [
    "WP-1044 Retorque the busbar joints Output board B Tue 2 Mar 2027, 10:00–16:00 No power Draft",
    "WP-1043 Test the windings Transformer A Wed 3 Mar 2027, 14:00–18:00 No power Awaiting review",
    "WP-1042 Renew fans and capacitors UPS B Wed 3 Mar 2027, 08:00–16:00 No battery Approved",
    "WP-1041 Replace the metering module PDU 1A Tue 2 Mar 2027, 08:00–12:00 No power Approved",
  ]
}

test "pressing New request twice makes one draft" {
  tab = open_tab("/")
  tab.double_click("New request")
  expect tab.address() == "/?number=1045"
}

test "a new request doesn't begin with another's acknowledgments" {
  tab = open_tab("/")
  tab.click("New request")
  acknowledge_all(tab)
  tab.click("New request")
  expect tab.address() == "/?number=1046" and tab.has_text(css("#signed"), "0 of 3")
}

test "a discarded draft is gone from every tab, until the samples are put back" {
  (tab, other) = (open_tab("/"), open_tab("/"))
  discard_draft(tab)
  expect tab.count(css("tbody a")) == 3 and other.is_visible("There's no such permit")
  start_over(tab)
  expect tab.count(css("tbody a")) == 4 and stage_in(other) == "Draft"
}

test "a draft that's marked finished by hand in storage isn't believed" {
  tab = open_tab("/")
  tab.type("Company", "Cowboy Sparks")
  saved = saved_text(tab)
  tab.store(:local, "register", saved.replace(`{"draft":null}`, `"submitted"`))
  tab.reload()
  expect stage_in(tab) == "Draft" and tab.has_text(css(".alert"), "couldn't be read")
}

test "the warning about unreadable permits outlasts the next keystroke" {
  tab = open_tab("/")
  tab.store(:local, "register", "damaged")
  tab.type("Company", "L")
  expect tab.has_text(css("body"), "couldn't be read")
}

test "unreadable permits can be downloaded whole, whatever is saved afterward" {
  tab = open_tab("/")
  tab.type("Company", "Lee Power")
  saved = saved_text(tab)
  damaged = each("{saved.first_bytes(900)}", saved.replace("pdu_1a", "ups_a"))
  (is_heard, is_saved_over) = each((true, false), (true, true), (false, true))
  tab.store(:local, "register", damaged, is_heard: is_heard)
  if is_saved_over { tab.type("Company", "Boyne") }
  if each(false, true) { tab.reload() }

  expect tab.has_text(css("body"), "couldn't be read")
  tab.click("Download them")
  expect tab.downloads()[0].text() == damaged
}

test "unreadable permits go when they're deleted, or when everything is" {
  (tab, other) = (open_tab("/"), open_tab("/?all=true"))
  tab.store(:local, "register", "damaged")
  tab.type("Company", "Boyne")
  (button, yes, company) =
    each(("Delete them", "Delete", "Boyne"), ("Start over", "Delete all", "Dodder Switchgear"))
  other.click(button)
  other.click(yes)
  expect other.count(css(".alert")) == 0 and tab.count(css(".alert")) == 0
  expect tab.stored(:local, "register.unread") is none and tab.value("Company") == company
}

test "starting over deletes unreadable permits that haven't been set aside yet" {
  tab = open_tab("/?all=true")
  tab.store(:local, "register", "damaged", is_heard: each(true, false))
  start_over(tab)
  expect tab.count(css(".alert")) == 0 and tab.stored_keys(:local) == ["register", "saves"]
}

test "starting over that can't be saved keeps the unreadable permits, and says how to make room" {
  set_time_limit(120s)
  var tab = open_saved_samples("/?number=1044")
  saved = saved_text(tab)
  damaged = saved.first_bytes(saved.size - 20)
  tab.store(:local, "register", damaged)
  tab.reload()
  tab.type("Company", "L")
  tab = return_at(tab, "2027-03-02", "08:05", 1041)
  start_work(tab)
  hand_back(tab)

  tab.set_storage_full(true)
  start_over(tab)
  said = tab.texts(css("[data-kind]")).join(" ")
  tab.back()
  for _ in 0..2 {
    expect locks_in(tab)
      == ["Leave A8 open, as the permits that couldn't be read may have a lock on it."]
    tab.click("Download them")
    expect tab.downloads().last()?.text() == damaged
    tab.reload()
  }

  expect said.contains("Nothing was deleted") and said.contains("Delete them")
  tab.set_storage_full(false)
  start_over(tab)
  expect tab.count(css(".alert")) == 0 and tab.stored(:local, "register.unread") is none
  expect tab.texts(css("tbody .badge")) == ["Draft", "Awaiting review", "Approved", "Approved"]
}

test "what's typed about a permit stays with that permit, through a reload or a visit elsewhere" {
  (number, field) = each(
    (1044, "Work to be done"),
    (1044, "Company"),
    (1044, "Person in charge"),
    (1043, "Reason, if sending back"),
  )
  tab = open_tab("/?number={number}")
  tab.type(field, "Púca's racks first")
  tab.reload()
  expect tab.value(field) == "Púca's racks first"
  tab.click("New request")
  tab.back()
  expect tab.value(field) == "Púca's racks first"
}

// An hour's stripes are left out, since picking that hour puts the same words on the diagram.
test "Tab stops at everything that has a tooltip, on every screen" {
  tab = open_tab(each("/", "/?number=1043", "/?number=1041", "/?all=true"))
  stops = tab.count(css(`[data-tip]:is(a[href], button, [tabindex="0"]):not([tabindex="-1"])`))
  expect stops > 0 and stops == tab.count(css("[data-tip]")) - tab.count(css(".hour [data-tip]"))
}

// A selector for each button at or below `path`, whatever its label.
fn buttons_in(tab: BrowserTab, path: Str) -> List<Text> {
  if tab.count(css("{path}:is(button)")) > 0 { return [path] }
  if tab.count(css("{path}:has(button)")) == 0 { return [] }

  var found = List<Text>()
  var position = 1
  while tab.count(css("{path} > :nth-child(n + {position}):is(button, :has(button))")) > 0 {
    found.append(buttons_in(tab, "{path} > :nth-child({position})"))
    position += 1
  }

  found
}

test "no button takes approved work out of the register without a yes" {
  set_time_limit(240s)
  address = each("/?number=1044", "/?number=1043", "/?number=1041", "/?all=true")
  press_every_button(open_saved_samples(address), address)
}

test "no button starts, closes or unlocks a permit without a yes" {
  set_time_limit(240s)
  tab = open_saved_samples("/?number=1041", on_tuesday_at: "08:05")
  if each(false, true) { start_work(tab) }
  press_every_button(tab, "/?number=1041")
}

test "no button undoes a closing without a yes" {
  set_time_limit(240s)
  tab = open_saved_samples("/?number=1041", on_tuesday_at: "08:05")
  start_work(tab)
  hand_back(tab)
  press_every_button(tab, "/?number=1041")
}

// Presses each one and says no, and expects the saved approved work to stay as it was.
fn press_every_button(tab: BrowserTab, address: Str) {
  samples = saved_text(tab)
  approved = saved_register(tab).approved
  buttons = buttons_in(tab, "body").filter(it => tab.is_enabled(css(it)))
  expect approved.permits.size == 2 and buttons.size > 1

  for button in buttons {
    if ["Start work", "Hand back", "Undo closing"].any(it => tab.is_visible(it)) {
      tab.type("Site engineer", "Niamh")
    }

    tab.click(css(button))
    tab.press("escape")
    wait(2s)
    expect saved_register(tab).approved == approved
    tab.store(:local, "register", samples)
    tab.visit(address)
  }
}

test "every screen fits a phone" {
  tab = open_tab(each("/", "/?number=1043", "/?all=true"))
  tab.resize(360, 740)
  expect not tab.overflows_horizontally(css("html"))
}

test "random use never panics" {
  set_time_limit(120s)
  tab = open_tab(each("/", "/?number=1043"))
  tab.run_random_steps(60)
}

// The samples are for the next day, so these include the eves of both clock changes and of a year.
test "a visitor can take the sample draft to the engineer on any day, as README.md says" {
  set_time_limit(120s)
  (date, utc, tomorrow) = each(
    ("2027-03-01", "09:30", "Tue 2 Mar 2027"),
    ("2027-03-27", "12:00", "Sun 28 Mar 2027"),
    ("2027-07-04", "23:30", "Tue 6 Jul 2027"),
    ("2027-10-30", "00:30", "Sun 31 Oct 2027"),
    ("2027-12-31", "23:30", "Sat 1 Jan 2028"),
  )

  // The browser's clock keeps to the test's only once a tab has been opened.
  open_tab("/").close()
  wait_until(date, utc)
  tab = open_tab("/")
  expect tab.texts(css("h1")) == ["Work permit WP-1044"] and tab.is_disabled("Finish request")
  expect tab.is_visible("Output board B is still live")
  expect tab.is_visible("Power can reach it from Battery A, through A4, A5, A7 and B7.")

  tab.click("Open B7")
  without_power = css(".loss-power .rack-number")
  expect tab.is_visible("Output board B is isolated")
  expect tab.has_text(css("#other-work"), "WP-1041 opens A8")
  expect tab.texts(without_power) == ["101", "102", "103", "104", "204"]

  tab.click(css("button", showing: "Move clear of it"))
  expect tab.texts(css("#period")) == ["{tomorrow}, 12:00–18:00, Irish time"]
  expect tab.texts(without_power) == ["204"]

  acknowledge_all(tab)
  expect tab.has_text(css("#signed"), "5 of 5 acknowledged")
  tab.click("Finish request")
  expect stage_in(tab) == "Awaiting review"
    and tab.texts(css(".totals dd")) == ["1", "10", "5", "6"]
  expect tab.count(css("#hourly tbody button")) == 6 and tab.count(css("#hourly .loss")) == 6 * 6
  expect tab.texts(css("#hourly tbody tr"))[1] == "Tonn Media Rack 204 No power This permit"
}

test "a visitor can try the work on site in the present hour, as README.md says" {
  set_time_limit(120s)
  today = "2027-03-01"
  var tab = open_tab("/")
  for _ in 0..2 {
    approve_new(tab, "PDU 1A", "A8", today, "09:00", "1 hour")
    start_work(tab)
  }

  hand_back(tab)
  expect locks_in(tab) == ["Leave A8 open for WP-1045."]
  undo_closing(tab)
  expect stage_in(tab) == "In progress" and tab.count(css(".signoff")) == 3
  hand_back(tab)
  approve_new(tab, "PDU 2A", "A9", today, "09:00", "1 hour")
  close_unused(tab)
  expect stage_in(tab) == "Closed"
  approve_new(tab, "PDU 2A", "A9", today, "09:00", "1 hour")
  approve_new(tab, "PDU 1B", "B8", today, "10:00", "1 hour")

  tab = return_at(tab, today, "10:00", 1049)
  start_work(tab)
  expect tab.has_text(css("body"), "would have no power. WP-1045 is overdue.")
  tab.visit("/?all=true")
  expect tab.texts(css("tbody .badge"))[..5]
    == ["Approved", "Expired", "Closed", "Closed", "Overdue"]
}

test "with no permits left, the page opens on the empty list, which then has a new request" {
  set_time_limit(120s)
  tab = open_saved_samples("/?number=1043")
  tab.click("Reopen to edit")
  for number in 1041..=1044 {
    tab.visit("/?number={number}")
    if number <= 1042 { revoke_approval(tab) }

    discard_draft(tab)
  }

  tab.visit("/")
  expect tab.texts(css("h1")) == ["All permits"]
  expect tab.is_visible("There are no permits. Begin with New request.")
  tab.click("New request")
  tab.click("All permits")
  expect tab.texts(css("tbody tr"))
    == ["WP-1045 Not described yet Not chosen Tue 2 Mar 2027, 09:00–13:00 Protected Draft"]
}
