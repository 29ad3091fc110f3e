import test_tabs { BrowserTab, css }

pub fn acknowledge_all(tab: BrowserTab) {
  for customer in tab.texts(css(".customer:has(form) h3")) {
    tab.type("Name for {customer}", "Orla Keane")
    tab.click("Acknowledge for {customer}")
  }
}
