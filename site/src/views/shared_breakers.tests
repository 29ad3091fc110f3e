import test_tabs { BrowserTab, css, open_tab, wait }
import ./helpers { acknowledge_all, approve_outage, open_saved_samples, revoke_approval, stage_in }

with test_tabs

const of_1041 = "WP-1041 also relies on A8, on Tue 2 Mar 2027, 08:00–12:00. Neither crew may close it while the other's lock is on."
const of_1044 = "WP-1044 also relies on A8, on Tue 2 Mar 2027, 10:00–16:00. Neither crew may close it while the other's lock is on."
const of_1042 = "WP-1042 also relies on B5, on Wed 3 Mar 2027, 08:00–16:00. Neither crew may close it while the other's lock is on."

fn warnings(tab: BrowserTab) -> List<Text> { tab.texts(css("#shared-breakers p")) }

// Makes the sample draft one for PDU 1A, with just A8 open on Tuesday from 10:00 to 16:00.
fn open_draft_on_a8() -> BrowserTab {
  tab = open_saved_samples("/")
  tab.type("Equipment to service", "PDU 1A")
  for breaker in ["B5", "B6", "A8"] { tab.press_in("Breaker {breaker}", "enter") }
  tab
}

fn finish(tab: BrowserTab) {
  acknowledge_all(tab)
  tab.click("Finish request")
}

test "a shared breaker is warned of from the draft to its approval, and after it's revoked" {
  set_time_limit(120s)
  second = open_draft_on_a8()
  first = open_tab("/?number=1041")
  expect warnings(second) == [of_1041] and warnings(first) == []

  finish(second)
  inform = "Site engineer: if you approve this, inform the crew of WP-1041, whose printed copy won't have this warning."
  expect warnings(second) == [of_1041, inform] and warnings(first) == []

  approve_outage(second)
  for is_printing in [true, false] {
    first.set_printing(is_printing)
    second.set_printing(is_printing)
    expect warnings(second) == [of_1041] and warnings(first) == [of_1044]
  }

  revoke_approval(second)
  expect stage_in(second) == "Sent back"
  expect warnings(second) == [of_1041] and first.count(css("#shared-breakers")) == 0
}

test "only the breakers and the hours that are shared bring a warning" {
  tab = open_saved_samples("/")
  tab.click("Open B7")
  expect tab.has_text(css("#other-work"), "WP-1041") and tab.count(css("#shared-breakers")) == 0

  tab.type("Date", "2027-03-03")
  wait(1s)
  tab.type("Start", "14:00")
  tab.type("Length", "4 hours")
  expect warnings(tab) == [of_1042]
  tab.type("Start", "16:00")
  expect tab.count(css("#shared-breakers")) == 0
}

test "each permit that shares a breaker has its own warning, in print too" {
  set_time_limit(120s)
  tab = open_draft_on_a8()
  tab.type("Length", "23 hours")
  for breaker in ["B5", "B3"] { tab.press_in("Breaker {breaker}", "enter") }
  expected: List<Text> = [
    of_1041,
    "WP-1042 also relies on B3 and B5, on Wed 3 Mar 2027, 08:00–16:00. Neither crew may close them while the other's lock is on.",
  ]
  tab.set_printing(true)
  expect warnings(tab) == expected

  tab.set_printing(false)
  finish(tab)
  tab.set_printing(true)
  expect warnings(tab)
    == expected + [
      "Site engineer: if you approve this, inform the crews of WP-1041 and WP-1042, whose printed copies won't have this warning.",
    ]
}
