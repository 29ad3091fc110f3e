// What becomes of a change that the browser can't save.
import test_tabs { BrowserTab, css, open_blank_tab, open_tab }
import ./views/helpers {
  approve_outage, finish_sample, go_to, open_saved_samples, revoke_approval, save_while_frozen,
  stage_in, start_over, stored_in,
}

with test_tabs

test "an approval that can't be saved doesn't happen, until it can be" {
  set_time_limit(120s)
  tab = open_saved_samples("/?number=1043")
  tab.set_storage_full(true)
  approve_outage(tab)
  expect stage_in(tab) == "Awaiting review" and tab.has_text(css("body"), "WP-1043 wasn't approved")
  if each(true, false) { tab.reload() }
  expect stage_in(tab) == "Awaiting review"

  tab.set_storage_full(false)
  approve_outage(tab)
  expect stage_in(tab) == "Approved"
  tab.reload()
  expect stage_in(tab) == "Approved"
}

test "a revocation that can't be saved doesn't happen" {
  tab = open_saved_samples("/?number=1041")
  tab.set_storage_full(true)
  revoke_approval(tab)
  expect stage_in(tab) == "Approved" and tab.has_text(css("body"), "WP-1041 wasn't revoked")
  tab.reload()
  expect stage_in(tab) == "Approved"
}

// Each way of changing the approved work, and each state that the storage can be in beforehand.
type Decision = approval | revocation | starting_over
type Earlier = nothing_saved | saved | unsaved_edit | missed_save | damaged | set_aside

// This follows a link, since a reload would lose what wasn't saved.
fn rows_in(tab: BrowserTab) -> List<Text> {
  tab.click(css("nav a"))
  tab.texts(css("tbody tr"))
}

fn decide_in(tab: BrowserTab, decision: Decision) {
  match decision {
    :approval => {
      go_to(tab, 1043)
      approve_outage(tab)
    }
    :revocation => {
      go_to(tab, 1041)
      revoke_approval(tab)
    }
    :starting_over => start_over(tab)
  }
}

test "a decision that can't be saved changes no permit, then or at a later save" {
  set_time_limit(120s)
  (decision, earlier) = (each(Decision.all), each(Earlier.all))
  tab = open_blank_tab()
  if earlier is :damaged | :set_aside { tab.store(:local, "register", "damaged") }
  tab.visit("/")

  // Approving WP-1043 would send this back, and starting over would lose it.
  if earlier is :saved | :unsaved_edit | :missed_save | :set_aside {
    tab.type("Length", "30 hours")
    finish_sample(tab)
  }

  tab.set_storage_full(true)
  if earlier == :unsaved_edit { tab.click("New request") }
  before = rows_in(tab)
  if earlier == :missed_save {
    save_while_frozen(tab, 1044, other => {
      other.click("Reopen to edit")
      other.type("Company", "Lee Power")
      other.click("Finish request")
    })
  }

  stored = stored_in(tab)
  decide_in(tab, decision)
  expect rows_in(tab) == before and stored_in(tab) == stored
  expect tab.has_text(css("body"), "couldn't save")

  tab.set_storage_full(false)
  tab.click("New request")
  tab.type("Company", "Boyne")
  tab.reload()
  expect rows_in(tab)[1..] == before[before.size - 4..]
  go_to(tab, 1044)
  expect tab.count(css("#facts"), showing: "Lee Power")
    == if earlier == :missed_save { 1 } else { 0 }
}

test "a tab with an unsaved edit can't approve over what another tab has saved since" {
  set_time_limit(120s)
  tab = open_saved_samples("/")
  tab.set_storage_full(true)
  tab.type("Company", "Lee Power")
  tab.set_storage_full(false)
  revoke_approval(open_tab("/?number=1041"))
  stored = tab.stored(:local, "register")

  decide_in(tab, :approval)
  expect stage_in(tab) == "Awaiting review" and tab.has_text(css("body"), "WP-1043 wasn't approved")
  expect tab.stored(:local, "register") == stored
  tab.reload()
  approve_outage(tab)
  expect stage_in(tab) == "Approved"
}

test "a tab whose approval wasn't saved still follows the other tabs" {
  set_time_limit(120s)
  tab = if each(true, false) {
    open_saved_samples("/?number=1043")
  } else {
    open_tab("/?number=1043")
  }

  tab.set_storage_full(true)
  approve_outage(tab)
  tab.set_storage_full(false)
  approve_outage(open_tab("/?number=1043"))
  expect stage_in(tab) == "Approved"
}

test "an edit that couldn't be saved is kept by the next approval that can be" {
  set_time_limit(120s)
  tab = if each(true, false) { open_saved_samples("/") } else { open_tab("/") }
  tab.set_storage_full(true)
  tab.type("Company", "Lee Power")
  decide_in(tab, :approval)
  tab.set_storage_full(false)
  approve_outage(tab)
  tab.reload()
  expect stage_in(tab) == "Approved"
  go_to(tab, 1044)
  expect tab.value("Company") == "Lee Power"
}
