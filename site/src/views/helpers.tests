import test_tabs { BrowserTab, css, open_tab, wait }
import time

pub fn acknowledge_all(tab: BrowserTab) {
  for customer in tab.texts(css(".customer:has(form) h3")) {
    tab.type("Name for {customer}", "Orla Keane")
    tab.click("Acknowledge for {customer}")
  }
}

// Finishes the sample draft as it stands, overlapping the PDU's repair.
pub fn finish_sample(tab: BrowserTab) {
  tab.click("Open B7")
  acknowledge_all(tab)
  tab.click("Finish request")
}

pub fn stage_in(tab: BrowserTab) -> Text { tab.texts(css("h1 + .badge")).join("") }

// Saves the samples on Monday, so that they keep their dates, and then opens a tab.
pub fn open_saved_samples(address: Str, on_tuesday_at: Str? = none) -> BrowserTab {
  first = open_tab("/")
  first.type("Company", "Dodder")
  first.close()
  if on_tuesday_at is some(clock) {
    wait((time.parse("2027-03-02T{clock}:01Z") else panic("a time")) - Clock.now())
  }

  open_tab(address)
}
