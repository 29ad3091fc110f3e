import test_tabs { BrowserTab, css }

pub fn acknowledge_all(tab: BrowserTab) {
  for customer in tab.texts(css(".customer:has(form) h3")) {
    tab.type("Name for {customer}", "Orla Keane")
    tab.click("Acknowledge for {customer}")
  }
}

// Finishes the sample draft as it stands, overlapping the PDU's repair.
pub fn finish_sample(tab: BrowserTab) {
  tab.click("Open B7")
  acknowledge_all(tab)
  tab.click("Finish request")
}

pub fn stage_in(tab: BrowserTab) -> Text { tab.texts(css("h1 + .badge")).join("") }
