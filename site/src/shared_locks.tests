// Every tab has to know of every lock, whatever it has missed or failed to save.
import test_tabs { BrowserTab, css, open_tab }
import ./views/helpers {
  close_unused, go_to, hand_back, locks_in, open_saved_samples, open_two_on_a8, save_while_frozen,
  stage_in, start_work, undo_closing,
}

with test_tabs

// WP-1041 has been handed back, and WP-1045 is due to start on the same breaker.
fn open_freed_breaker() -> BrowserTab {
  tab = open_two_on_a8("10:00", 1041)
  start_work(tab)
  hand_back(tab)
  expect locks_in(tab) == ["A8 is free to close."]
  tab
}

test "a tab with an unsaved edit follows another tab's locks, and can't save over them" {
  set_time_limit(120s)
  tab = open_freed_breaker()
  tab.set_storage_full(true)
  tab.click("New request")
  tab.set_storage_full(false)
  go_to(tab, 1041)

  other = open_tab("/?number=1045")
  start_work(other)
  expect locks_in(tab) == ["Leave A8 open for WP-1045."]
  go_to(tab, 1044)
  tab.type("Company", "Lee Power")
  tab.click(css("nav a"))
  expect tab.texts(css(".locks li")) == ["A8 is locked for WP-1045"]
  other.reload()
  expect stage_in(other) == "In progress"
}

test "a tab that missed a start doesn't call the breaker free once it's looked at again" {
  set_time_limit(120s)
  tab = open_freed_breaker()
  tab.hide()
  save_while_frozen(tab, 1045, start_work)
  tab.show()
  expect locks_in(tab) == ["Leave A8 open for WP-1045."]
}

test "a hand-back in a tab that missed a start leaves the breaker open for it" {
  set_time_limit(120s)
  tab = open_two_on_a8("10:00", 1041)
  start_work(tab)
  save_while_frozen(tab, 1045, start_work)
  hand_back(tab)
  expect locks_in(tab) == ["Leave A8 open for WP-1045."]
}

test "starting over doesn't take off a lock that its question didn't name" {
  set_time_limit(120s)
  tab = open_saved_samples("/?all=true", on_tuesday_at: "08:05")
  tab.click("Start over")
  if each(true, false) {
    start_work(open_tab("/?number=1041"))
  } else {
    save_while_frozen(tab, 1041, start_work)
  }

  tab.click("Delete all")
  expect tab.has_text(css("body"), "Nothing was deleted")
  expect tab.texts(css(".locks li")) == ["A8 is locked for WP-1041"]

  tab.click("Start over")
  expect tab.has_text(css("dialog"), "WP-1041")
  tab.click("Delete all")
  expect tab.is_visible("There are no locks on any breaker.")
}

test "no breaker is called free while permits that couldn't be read may have a lock on it" {
  set_time_limit(120s)
  tab = open_freed_breaker()
  tab.store(:local, "register.unread", "damaged")
  expect locks_in(tab)
    == ["Leave A8 open, as the permits that couldn't be read may have a lock on it."]
  tab.click("Delete them")
  tab.click("Delete")
  expect locks_in(tab) == ["A8 is free to close."]
}

test "of two engineers who are asked at once, only the first to say yes undoes a closing" {
  set_time_limit(120s)
  first = open_saved_samples("/?number=1041", on_tuesday_at: "08:05")
  close_unused(first)
  second = open_tab("/?number=1041")
  second.type("Site engineer", "Donal")
  second.click("Undo closing")

  // A later closing isn't the one that the question was about.
  undo_closing(first)
  is_closed_again = each(false, true)
  if is_closed_again { close_unused(first) }
  second.click("Undo")
  expect second.is_visible("That permit has changed since you last saw it.")
  expect second.count(css(".signoff")) == if is_closed_again { 3 } else { 2 }
}

// WP-1041 and then WP-1045 have been started on A8, and this tab is at the second.
fn open_second_lock() -> BrowserTab {
  tab = open_two_on_a8("10:00", 1041)
  start_work(tab)
  tab.visit("/?number=1045")
  start_work(tab)
  tab
}

test "a lock that's put back is the later one, even in a tab with an unsaved edit" {
  set_time_limit(120s)
  tab = open_second_lock()
  if each(false, true) {
    tab.set_storage_full(true)
    tab.click("New request")
    tab.set_storage_full(false)
    tab.back()
  }

  other = open_tab("/?number=1041")
  hand_back(other)
  undo_closing(other)
  expect locks_in(tab) == ["Open and lock A8."]
  expect locks_in(other)
    == ["A8 is already locked for WP-1045, and only needs this permit's lock too."]
}

test "a hand-back isn't refused because another crew's was undone while the question was open" {
  set_time_limit(120s)
  tab = open_second_lock()
  other = open_tab("/?number=1041")
  hand_back(other)
  tab.type("Site engineer", "Donal")
  tab.click("Hand back")
  undo_closing(other)
  tab.click("The crew is clear")
  expect stage_in(tab) == "Closed" and locks_in(tab) == ["Leave A8 open for WP-1041."]
}
