import test_tabs { BrowserTab, css, open_tab }
import ./helpers {
  approve_new, hand_back, open_saved_samples, put_register, return_at, saved_register, start_work,
  tuesday, wednesday,
}

with test_tabs

fn locked_in(tab: BrowserTab) -> List<Text> { tab.texts(css("#site-now .locks li")) }

fn racks_with(tab: BrowserTab, loss: Str) -> List<Text> {
  tab.texts(css("#site-now .loss-{loss} .rack-number"))
}

test "the site now follows the locks, and the question before starting over names their permits" {
  set_time_limit(120s)
  engineer = open_saved_samples("/?number=1041", on_tuesday_at: "08:05")
  tab = open_tab("/?all=true")
  expect locked_in(tab) == ["There are no locks on any breaker."]
    and racks_with(tab, "nothing").size == 12

  start_work(engineer)
  expect locked_in(tab) == ["A8 is locked for WP-1041"]
    and tab.texts(css(".breaker.open")) == ["A8"]
  expect racks_with(tab, "power") == ["101"] and racks_with(tab, "feed") == ["102", "103", "104"]
  expect racks_with(tab, "nothing").size == 8
  expect tab.texts(css("tbody .badge")).last() == "In progress"
  tab.click("Start over")
  expect tab.has_text(css("dialog"), "That takes off the locks of WP-1041,")
  tab.press("escape")

  hand_back(engineer)
  expect locked_in(tab) == ["There are no locks on any breaker."]
    and racks_with(tab, "nothing").size == 12
  tab.click("Start over")
  expect tab.has_text(css("dialog"), "Start over?") and not tab.has_text(css("dialog"), "locks")
}

test "the site now lists every permit on a breaker, overdue or not, until starting over" {
  set_time_limit(120s)
  var tab = open_saved_samples("/")
  approve_new(tab, "PDU 1A", "A8", wednesday, "08:00", "2 hours")
  tab = return_at(tab, tuesday, "08:00", 1041)
  start_work(tab)
  tab = return_at(tab, wednesday, "08:00", 1045)
  start_work(tab)
  tab.visit("/?number=1042")
  start_work(tab)

  tab.visit("/?all=true")
  expect locked_in(tab) == [
    "A8 is locked for WP-1041, WP-1045",
    "B3 is locked for WP-1042",
    "B4 is locked for WP-1042",
    "B5 is locked for WP-1042",
  ]
  expect racks_with(tab, "both") == ["102", "103", "104"] and racks_with(tab, "battery") == ["204"]
  tab.resize(360, 740)
  expect not tab.overflows_horizontally(css("html"))

  tab.click("Start over")
  expect tab.has_text(css("dialog"), "the locks of WP-1041, WP-1042 and WP-1045,")
  tab.click("Delete all")
  expect locked_in(tab) == ["There are no locks on any breaker."]
    and tab.count(css("#overdue")) == 0
}

test "with 155 permits, the site now is on the first screen, above the list" {
  set_time_limit(120s)
  tab = open_saved_samples("/")
  var book = saved_register(tab)
  for _ in 0..151 { _ = book.begin(book.draft(1044).plan) }
  put_register(tab, book)
  tab.resize(1280, 720)
  tab.visit("/?all=true")

  expect tab.texts(css("tbody a")).first() == "WP-1195"
  (site, list) = (tab.bounding_box(css("#site-now")), tab.bounding_box(css("table")))
  expect site.y < 360.0 and site.y + site.height <= list.y
}
