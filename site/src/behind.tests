// A tab whose copy of the storage is behind. slow/two_tabs.py has the same in a real browser.
import test_tabs { BrowserTab, css }
import ./views/helpers {
  locks_in, open_saved_samples, run_ahead_of, stage_in, start_work, while_behind,
}

with test_tabs

const refusal = "this tab was still catching up"

fn type_and_start(tab: BrowserTab) {
  tab.type("Work to be done", "Thermal scan")
  tab.click(css("#other-work a"))
  start_work(tab)
}

test "New request in a tab that's behind erases neither a start nor typing, and works later" {
  set_time_limit(120s)
  tab = open_saved_samples("/?all=true", on_tuesday_at: "08:05")
  while_behind(tab, run_ahead_of(tab, 1044, type_and_start), it => it.click("New request"))
  expect tab.texts(css(".locks li")) == ["A8 is locked for WP-1041"]
  expect tab.has_text(css("body"), refusal)

  tab.click("New request")
  expect tab.address() == "/?number=1045" and not tab.has_text(css("body"), refusal)
  tab.visit("/?number=1041")
  expect stage_in(tab) == "In progress" and locks_in(tab) == ["Open and lock A8."]
  expect tab.count(css(".signoff")) == 1
  tab.visit("/?number=1044")
  expect tab.value("Work to be done") == "Thermal scan"
}
