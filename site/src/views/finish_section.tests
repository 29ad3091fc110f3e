import test_tabs { css, open_tab, wait }
import ./helpers { acknowledge_all, finish_sample, stage_in }

with test_tabs

test "a request can't finish while its equipment is live" {
  tab = open_tab("/")
  acknowledge_all(tab)
  expect tab.texts(css("#obstacles li")) == ["Isolate Output board B"]
  expect tab.is_disabled("Finish request")
  tab.click("Open B7")
  tab.click("Finish request")
  expect stage_in(tab) == "Awaiting review"
}

test "each thing that's missing leads to its field" {
  tab = open_tab("/")
  acknowledge_all(tab)
  tab.click("Withdraw for Tonn Media")
  tab.type("Equipment to service", "Choose a unit…")
  for field in ["Work to be done", "Company", "Person in charge"] { tab.type(field, " ") }

  for (advice, field) in [
    ("Say what work will be done", "Work to be done"),
    ("Name the company", "Company"),
    ("Name the person in charge", "Person in charge"),
    ("Choose the equipment", "Equipment to service"),
    ("Get acknowledgment from Tonn Media", "Name for Tonn Media"),
  ] {
    tab.click(advice)
    expect tab.is_focused(field)
  }
}

test "a request that's left open until its first hour is over can't finish" {
  tab = open_tab("/")
  tab.type("Date", "2027-03-01")
  tab.click("Open B7")
  tab.type("Start", "09:00")
  acknowledge_all(tab)
  expect tab.is_enabled("Finish request")
  wait(61m)
  expect tab.is_disabled("Finish request") and tab.is_visible("That start has already passed.")
}

test "a finished request is summed up, and its breakers are fixed" {
  tab = open_tab("/")
  tab.type("Start", "11:00")
  tab.type("Length", "4 hours")
  tab.press_in("Breaker T1", "enter")
  finish_sample(tab)
  expect tab.texts(css(".totals dd")) == ["9", "3", "5", "4"]
  expect tab.texts(css("#facts dd")) == [
    "Retorque the busbar joints",
    "Output board B, isolated with B5, B6, B7 and T1 open",
    "Tue 2 Mar 2027, 11:00–15:00",
    "Dodder Switchgear",
    "Ciarán Byrne (in charge) Lukas Petraitis",
  ]
  expect tab.count(css("#signers dd", text: "Acknowledged by Orla Keane")) == 5
  expect tab.is_disabled("Breaker B7")
}

test "a section is ticked only while it needs nothing more" {
  tab = open_tab("/")
  expect tab.texts(css(".done h2")) == ["Work period", "Job and crew"]
  tab.type("Date", "2027-02-01")
  tab.type("Company", "")
  acknowledge_all(tab)
  expect tab.texts(css(".done h2")) == ["Customer acknowledgments"]
}
