// A tab whose copy of the storage is behind. slow/two_tabs.py has the same in a real browser.
import test_tabs { BrowserTab, css, open_tab, wait }
import ./views/helpers {
  acknowledge_all, approve_outage, close_unused, discard_draft, hand_back, locks_in,
  open_saved_samples, put_in_storage, revoke_approval, save_ahead_of, stage_in, start_over,
  start_work, stored_in, undo_closing, while_behind,
}

with test_tabs

const refusal = "this tab was still catching up"

fn type_and_start(tab: BrowserTab) {
  tab.type("Work to be done", "Thermal scan")
  tab.click(css("#other-work a"))
  start_work(tab)
}

test "New request in a tab that's behind erases neither a start nor typing, and works later" {
  set_time_limit(120s)
  tab = open_saved_samples("/?all=true", on_tuesday_at: "08:05")
  while_behind(tab, save_ahead_of(tab, 1044, type_and_start), it => it.click("New request"))
  expect tab.texts(css(".locks li")) == ["A8 is locked for WP-1041"]
  expect tab.has_text(css("body"), refusal)

  tab.click("New request")
  expect tab.address() == "/?number=1045" and not tab.has_text(css("body"), refusal)
  tab.visit("/?number=1041")
  expect stage_in(tab) == "In progress" and locks_in(tab) == ["Open and lock A8."]
  expect tab.count(css(".signoff")) == 1
  tab.visit("/?number=1044")
  expect tab.value("Work to be done") == "Thermal scan"
}

// One for each way in which the office saves the register.
table Change    | address: Str {
  beginning     | "/?all=true"
  starting_over | "/?all=true"
  typing        | "/?number=1044"
  discarding    | "/?number=1044"
  signing       | "/?number=1044"
  withdrawing   | "/?number=1044"
  finishing     | "/?number=1044"
  reopening     | "/?number=1043"
  approving     | "/?number=1043"
  revoking      | "/?number=1042"
  starting      | "/?number=1041"
  closing       | "/?number=1041"
  handing_back  | "/?number=1041"
  undoing       | "/?number=1041"
}

fn prepare_for(tab: BrowserTab, change: Change) {
  match change {
    :withdrawing | :finishing => {
      tab.click("Open B7")
      acknowledge_all(tab)
    }
    :handing_back => start_work(tab)
    :undoing => close_unused(tab)
    :signing => tab.type("Name for Tonn Media", "Aoife")
    else => {}
  }
}

fn make(tab: BrowserTab, change: Change) {
  match change {
    :beginning => tab.click("New request")
    :starting_over => start_over(tab)
    :typing => tab.type("Person in charge", "Una")
    :discarding => discard_draft(tab)
    :signing => tab.click("Acknowledge for Tonn Media")
    :withdrawing => tab.click("Withdraw for Tonn Media")
    :finishing => tab.click("Finish request")
    :reopening => tab.click("Reopen to edit")
    :approving => approve_outage(tab)
    :revoking => revoke_approval(tab)
    :starting => start_work(tab)
    :closing => close_unused(tab)
    :handing_back => hand_back(tab)
    :undoing => undo_closing(tab)
  }
}

test "a tab that's behind saves no kind of change, says so once, and can when it has caught up" {
  set_time_limit(240s)
  change = each(Change.all)
  tab = open_saved_samples(change.address, on_tuesday_at: "08:05")
  prepare_for(tab, change)
  ahead = save_ahead_of(tab, 1044, other => other.type("Company", "L"))
  while_behind(tab, ahead, it => make(it, change))
  expect stored_in(tab) == ahead and tab.count(css("[data-kind]"), showing: refusal) == 1

  make(tab, change)
  expect tab.stored(:local, "register") != ahead.get("register")
}

fn begins_a_request(tab: BrowserTab) -> Bool {
  tab.click("New request")
  tab.address() == "/?number=1045"
}

test "a tab goes on waiting for saves, even after a reload if some of them have come since" {
  set_time_limit(120s)
  tab = open_saved_samples("/?number=1042")
  before = stored_in(tab)
  halfway = save_ahead_of(tab, 1044, other => other.type("Company", "L"))
  put_in_storage(tab, halfway)
  _ = save_ahead_of(tab, 1044, other => other.type("Company", "M"))
  put_in_storage(tab, before)
  if each(false, true) { tab.reload() }
  expect not begins_a_request(tab)

  put_in_storage(tab, halfway)
  wait(1m)
  expect not begins_a_request(tab)
}

test "a save that a crash lost, or storage that was cleared, doesn't stop a reloaded tab for good" {
  set_time_limit(120s)
  tab = open_saved_samples("/?number=1042")
  _ = save_ahead_of(tab, 1044, other => other.type("Company", "L"))
  is_cleared = each(false, true)
  if is_cleared { put_in_storage(tab, Map()) }
  tab.reload()
  if not is_cleared { wait(3s) }
  expect begins_a_request(tab)
  expect begins_a_request(open_tab("/?number=1042"))
}

test "a change that can't be saved keeps no other tab waiting" {
  set_time_limit(120s)
  (tab, other) = (open_saved_samples("/?number=1043"), open_tab("/?number=1042"))
  tab.set_storage_full(true)
  approve_outage(tab)
  tab.set_storage_full(false)
  expect begins_a_request(other)
}
