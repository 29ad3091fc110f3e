import test_tabs { BrowserTab, css, open_tab, wait }
import ./helpers { acknowledge_all }

with test_tabs

fn waiting_for(tab: BrowserTab) -> List<Text> { tab.texts(css(".customer:has(form) h3")) }

test "each customer is shown their own racks, hours and causes" {
  tab = open_tab("/")
  expect tab.texts(css("#customer-carrig li")) == [
    "No power Racks 102 and 103 Tue 2 Mar, 10:00–12:00, together with other work",
    "One feed Racks 102 and 103 Tue 2 Mar, 12:00–16:00",
  ]
  expect tab.texts(css("#customer-puca li")) == [
    "No power Rack 101 Tue 2 Mar, 10:00–12:00, from other work",
    "One feed Racks 303 and 304 Tue 2 Mar, 10:00–16:00",
  ]
}

test "sections come and go with the breakers" {
  tab = open_tab("/")
  tab.type("Start", "12:00")
  tab.click("Breaker B6")
  expect waiting_for(tab) == ["Tonn Media"]
  tab.click("Breaker B5")
  expect waiting_for(tab).is_empty() and tab.has_text(css("#signed"), "nobody to ask")
}

test "an acknowledgment needs a name, and can be withdrawn" {
  tab = open_tab("/")
  tab.click("Acknowledge for Tonn Media")
  expect tab.is_visible("Enter your name first.") and waiting_for(tab).size == 5
  acknowledge_all(tab)
  tab.click("Withdraw for Tonn Media")
  expect waiting_for(tab) == ["Tonn Media"] and tab.has_text(css("#signed"), "4 of 5")
}

test "a breaker clears just the acknowledgments whose exposure it grows" {
  tab = open_tab("/")
  acknowledge_all(tab)
  tab.click("Breaker B7")
  expect waiting_for(tab).is_empty()

  tab.click("Breaker T1")
  expect waiting_for(tab) == ["Púca Games", "Slaney Freight"] and tab.count(css(".cleared")) == 2
  expect tab.is_visible(
    "The exposure grew, so Púca Games and Slaney Freight must acknowledge again."
  )
  expect tab.value("Name for Púca Games") == ""
}

test "hours clear an acknowledgment only if they go beyond what was accepted" {
  tab = open_tab("/")
  acknowledge_all(tab)
  tab.type("Length", "3 hours")
  tab.type("Length", "6 hours")
  tab.type("Company", "Another firm")
  expect waiting_for(tab).is_empty()
  tab.type("Length", "7 hours")
  expect waiting_for(tab).size == 5
}

test "a slip in the date that's put right at once clears nothing" {
  tab = open_tab("/")
  acknowledge_all(tab)
  tab.type("Date", "2027-03-20")
  tab.type("Date", "2027-03-02")
  wait(1s)
  expect waiting_for(tab).is_empty()
}
