// Several people at one register. A tab that's frozen in the background misses the others' saves,
// and so may act on a register that's out of date.
import test_tabs { BrowserTab, css, open_blank_tab, open_tab, wait }
import ./rules/permit { Plan }
import ./views/helpers {
  acknowledge_all, add_to_crew, approve_new, approve_outage, close_unused, finish_sample, go_to,
  hand_back, locks_in, open_saved_samples, open_two_on_a8, press_approve, revoke_approval,
  saved_register, stage_in, start_over, start_work, stored_in, tuesday, undo_closing,
}

with test_tabs

// Takes some steps on a permit, and saves the outcome without the frozen tab hearing of it.
fn behind_the_back_of(frozen: BrowserTab, number: Int, steps: fn(BrowserTab)) {
  other = open_tab("/?number={number}", browser: "other")
  other.store(:local, "register", frozen.stored(:local, "register"))
  steps(other)
  frozen.store(:local, "register", other.stored(:local, "register"), is_heard: false)
}

test "typing in a tab that missed an approval doesn't undo it" {
  contractor = open_tab("/")
  behind_the_back_of(contractor, 1043, approve_outage)
  contractor.type("Company", "Lee Power")
  contractor.visit("/?number=1043")
  expect stage_in(contractor) == "Approved"
}

test "a customer can't sign in a tab that missed an approval in their hours" {
  contractor = open_tab("/")
  contractor.type("Length", "30 hours")
  behind_the_back_of(contractor, 1043, approve_outage)
  contractor.type("Name for Fiachra Health", "Anil")
  expect contractor.count(css("#customer-fiachra .loss-power")) == 0

  contractor.click("Acknowledge for Fiachra Health")
  expect contractor.has_text(css("body"), "The exposure has just grown.")
  expect contractor.count(css("#customer-fiachra .loss-power")) == 1
  contractor.click("Acknowledge for Fiachra Health")
  expect contractor.has_text(css("#signed"), "1 of 5")
}

test "a tab that missed a breaker being taken off the list can't finish the request" {
  contractor = open_tab("/")
  contractor.click("Open B7")
  acknowledge_all(contractor)
  behind_the_back_of(contractor, 1044, other => other.press_in("Breaker B7", "enter"))
  contractor.click("Finish request")
  expect contractor.is_visible("The request isn't ready to finish.")
  expect contractor.texts(css("#obstacles li")) == ["Isolate Output board B"]
}

test "a request isn't approved if other approved work changes while the engineer is confirming" {
  (engineer, colleague) = (open_tab("/?number=1043"), open_tab("/?number=1042"))
  press_approve(engineer)
  revoke_approval(colleague)

  engineer.click("Approve the outage")
  expect engineer.is_visible("That permit has changed since you last saw it.")
  expect stage_in(engineer) == "Awaiting review"
}

fn list_breaker(tab: BrowserTab, label: Str) {
  tab.type("Breakers to open", label)
  tab.press("down")
  tab.press("enter")
}

test "a tab that missed a new breaker and crew member keeps them when it adds its own" {
  tab = open_tab("/")
  behind_the_back_of(tab, 1044, other => list_breaker(other, "A9 PDU 2A supply"))
  list_breaker(tab, "T1 PDU 3 supply")
  expect tab.texts(css(".breaker[aria-pressed=true]")) == ["A9", "B5", "B6", "T1"]

  behind_the_back_of(tab, 1044, other => add_to_crew(other, "Seán"))
  add_to_crew(tab, "Mary")
  expect tab.is_visible("Seán") and tab.is_visible("Mary")
}

// One for each of the form's fields, and one for the diagram.
type Edit = equipment | listed | flipped | date | start | length | title | company | lead | crew

// The two tabs enter different values, so that either's loss would show.
fn make_edit(tab: BrowserTab, kind: Edit, turn: Size) {
  match kind {
    :equipment => tab.type("Equipment to service", ["PDU 1B", "PDU 2B"][turn])
    :listed => list_breaker(tab, ["A9 PDU 2A supply", "T1 PDU 3 supply"][turn])
    :flipped => tab.press_in(["Breaker B3", "Breaker B4"][turn], "enter")
    :date => {
      tab.type("Date", ["2027-03-05", "2027-07-06"][turn])
      wait(1s)
    }
    :start => tab.type("Start", ["07:00", "21:00"][turn])
    :length => tab.type("Length", ["3 hours", "9 hours"][turn])
    :title => tab.type("Work to be done", "Job {turn}")
    :company => tab.type("Company", "Firm {turn}")
    :lead => tab.type("Person in charge", "Lead {turn}")
    :crew => add_to_crew(tab, "Fitter {turn}")
  }
}

fn edit_everything(tab: BrowserTab) {
  for kind in Edit.all { make_edit(tab, kind, 0) }
}

fn saved_plan(tab: BrowserTab) -> Plan {
  var plan = saved_register(tab).draft(1044).plan
  plan.job.crew.sort()
  plan
}

test "an edit gives the same plan, whether or not its tab heard of the edits before it" {
  set_time_limit(120s)
  last = each(Edit.all)
  (informed, frozen) = (open_tab("/", browser: "informed"), open_tab("/"))
  edit_everything(informed)
  make_edit(informed, last, 1)
  behind_the_back_of(frozen, 1044, edit_everything)
  make_edit(frozen, last, 1)
  expect saved_plan(frozen) == saved_plan(informed)
}

test "an edit isn't blamed for an acknowledgment that was withdrawn in another tab" {
  tab = open_tab("/")
  acknowledge_all(tab)
  behind_the_back_of(tab, 1044, other => other.click("Withdraw for Tonn Media"))
  tab.type("Company", "Lee Power")
  expect not tab.has_text(css("body"), "The exposure grew")
}

type Missed = signing | withdrawal | growth | approval

test "the warning names just those whom this edit cleared, whatever its tab missed" {
  missed = each(Missed.all)
  tab = open_tab("/")
  tab.press_in("Breaker B7", "enter")
  if missed != :signing { acknowledge_all(tab) }
  behind_the_back_of(tab, 1044, other => match missed {
    :signing => acknowledge_all(other)
    :withdrawal => other.click("Withdraw for Púca Games")
    :growth => other.type("Length", "7 hours")
    :approval => {
      other.click("Finish request")
      approve_outage(other)
    }
  })

  tab.press_in("Breaker T1", "enter")
  expect match missed {
    :signing =>
      tab.has_text(css("body"), "The exposure grew, so Púca Games and Slaney Freight must")
    :withdrawal => tab.has_text(css("body"), "The exposure grew, so Slaney Freight must")
    :growth | :approval => not tab.has_text(css("body"), "The exposure grew")
  }
}

test "an approval that can't be saved doesn't happen, until it can be" {
  set_time_limit(120s)
  tab = open_saved_samples("/?number=1043")
  tab.set_storage_full(true)
  approve_outage(tab)
  expect stage_in(tab) == "Awaiting review" and tab.has_text(css("body"), "WP-1043 wasn't approved")
  if each(true, false) { tab.reload() }
  expect stage_in(tab) == "Awaiting review"

  tab.set_storage_full(false)
  approve_outage(tab)
  expect stage_in(tab) == "Approved"
  tab.reload()
  expect stage_in(tab) == "Approved"
}

test "a revocation that can't be saved doesn't happen" {
  tab = open_saved_samples("/?number=1041")
  tab.set_storage_full(true)
  revoke_approval(tab)
  expect stage_in(tab) == "Approved" and tab.has_text(css("body"), "WP-1041 wasn't revoked")
  tab.reload()
  expect stage_in(tab) == "Approved"
}

// Each way of changing the approved work, and each state that the storage can be in beforehand.
type Decision = approval | revocation | starting_over
type Earlier = nothing_saved | saved | unsaved_edit | missed_save | damaged | set_aside

// This follows a link, since a reload would lose what wasn't saved.
fn rows_in(tab: BrowserTab) -> List<Text> {
  tab.click(css("nav a"))
  tab.texts(css("tbody tr"))
}

fn decide_in(tab: BrowserTab, decision: Decision) {
  match decision {
    :approval => {
      go_to(tab, 1043)
      approve_outage(tab)
    }
    :revocation => {
      go_to(tab, 1041)
      revoke_approval(tab)
    }
    :starting_over => start_over(tab)
  }
}

test "a decision that can't be saved changes no permit, then or at a later save" {
  set_time_limit(120s)
  (decision, earlier) = (each(Decision.all), each(Earlier.all))
  tab = open_blank_tab()
  if earlier is :damaged | :set_aside { tab.store(:local, "register", "damaged") }
  tab.visit("/")

  // Approving WP-1043 would send this back, and starting over would lose it.
  if earlier is :saved | :unsaved_edit | :missed_save | :set_aside {
    tab.type("Length", "30 hours")
    finish_sample(tab)
  }

  tab.set_storage_full(true)
  if earlier == :unsaved_edit { tab.click("New request") }
  before = rows_in(tab)
  if earlier == :missed_save {
    behind_the_back_of(tab, 1044, other => {
      other.click("Reopen to edit")
      other.type("Company", "Lee Power")
      other.click("Finish request")
    })
  }

  stored = stored_in(tab)
  decide_in(tab, decision)
  expect rows_in(tab) == before and stored_in(tab) == stored
  expect tab.has_text(css("body"), "couldn't save")

  tab.set_storage_full(false)
  tab.click("New request")
  tab.type("Company", "Boyne")
  tab.reload()
  expect rows_in(tab)[1..] == before[before.size - 4..]
  go_to(tab, 1044)
  expect tab.count(css("#facts"), showing: "Lee Power")
    == if earlier == :missed_save { 1 } else { 0 }
}

test "a tab with an unsaved edit can't approve over what another tab has saved since" {
  set_time_limit(120s)
  tab = open_saved_samples("/")
  tab.set_storage_full(true)
  tab.type("Company", "Lee Power")
  tab.set_storage_full(false)
  revoke_approval(open_tab("/?number=1041"))
  stored = tab.stored(:local, "register")

  decide_in(tab, :approval)
  expect stage_in(tab) == "Awaiting review" and tab.has_text(css("body"), "WP-1043 wasn't approved")
  expect tab.stored(:local, "register") == stored
  tab.reload()
  approve_outage(tab)
  expect stage_in(tab) == "Approved"
}

test "a tab whose approval wasn't saved still follows the other tabs" {
  set_time_limit(120s)
  tab = if each(true, false) {
    open_saved_samples("/?number=1043")
  } else {
    open_tab("/?number=1043")
  }

  tab.set_storage_full(true)
  approve_outage(tab)
  tab.set_storage_full(false)
  approve_outage(open_tab("/?number=1043"))
  expect stage_in(tab) == "Approved"
}

test "an edit that couldn't be saved is kept by the next approval that can be" {
  set_time_limit(120s)
  tab = if each(true, false) { open_saved_samples("/") } else { open_tab("/") }
  tab.set_storage_full(true)
  tab.type("Company", "Lee Power")
  decide_in(tab, :approval)
  tab.set_storage_full(false)
  approve_outage(tab)
  tab.reload()
  expect stage_in(tab) == "Approved"
  go_to(tab, 1044)
  expect tab.value("Company") == "Lee Power"
}

// WP-1041 has been handed back, and WP-1045 is due to start on the same breaker.
fn open_freed_breaker() -> BrowserTab {
  tab = open_two_on_a8("10:00", 1041)
  start_work(tab)
  hand_back(tab)
  expect locks_in(tab) == ["A8 is free to close."]
  tab
}

test "a tab with an unsaved edit follows another tab's locks, and can't save over them" {
  set_time_limit(120s)
  tab = open_freed_breaker()
  tab.set_storage_full(true)
  tab.click("New request")
  tab.set_storage_full(false)
  go_to(tab, 1041)

  other = open_tab("/?number=1045")
  start_work(other)
  expect locks_in(tab) == ["Leave A8 open for WP-1045."]
  go_to(tab, 1044)
  tab.type("Company", "Lee Power")
  tab.click(css("nav a"))
  expect tab.texts(css(".locks li")) == ["A8 is locked for WP-1045"]
  other.reload()
  expect stage_in(other) == "In progress"
}

test "a tab that missed a start doesn't call the breaker free once it's looked at again" {
  set_time_limit(120s)
  tab = open_freed_breaker()
  tab.hide()
  behind_the_back_of(tab, 1045, start_work)
  tab.show()
  expect locks_in(tab) == ["Leave A8 open for WP-1045."]
}

test "a hand-back in a tab that missed a start leaves the breaker open for it" {
  set_time_limit(120s)
  tab = open_two_on_a8("10:00", 1041)
  start_work(tab)
  behind_the_back_of(tab, 1045, start_work)
  hand_back(tab)
  expect locks_in(tab) == ["Leave A8 open for WP-1045."]
}

test "starting over doesn't take off a lock that its question didn't name" {
  set_time_limit(120s)
  tab = open_saved_samples("/?all=true", on_tuesday_at: "08:05")
  tab.click("Start over")
  if each(true, false) {
    start_work(open_tab("/?number=1041"))
  } else {
    behind_the_back_of(tab, 1041, start_work)
  }

  tab.click("Delete all")
  expect tab.has_text(css("body"), "Nothing was deleted")
  expect tab.texts(css(".locks li")) == ["A8 is locked for WP-1041"]

  tab.click("Start over")
  expect tab.has_text(css("dialog"), "WP-1041")
  tab.click("Delete all")
  expect tab.is_visible("There are no locks on any breaker.")
}

test "no breaker is called free while permits that couldn't be read may have a lock on it" {
  set_time_limit(120s)
  tab = open_freed_breaker()
  tab.store(:local, "register.unread", "damaged")
  expect locks_in(tab)
    == ["Leave A8 open, as the permits that couldn't be read may have a lock on it."]
  tab.click("Delete them")
  tab.click("Delete")
  expect locks_in(tab) == ["A8 is free to close."]
}

test "of two engineers who are asked at once, only the first to say yes undoes a closing" {
  set_time_limit(120s)
  first = open_saved_samples("/?number=1041", on_tuesday_at: "08:05")
  close_unused(first)
  second = open_tab("/?number=1041")
  second.type("Site engineer", "Donal")
  second.click("Undo closing")

  // A later closing isn't the one that the question was about.
  undo_closing(first)
  is_closed_again = each(false, true)
  if is_closed_again { close_unused(first) }
  second.click("Undo")
  expect second.is_visible("That permit has changed since you last saw it.")
  expect second.count(css(".signoff")) == if is_closed_again { 3 } else { 2 }
}

test "a tab that missed an approval on the other feed can't undo a closing over it" {
  set_time_limit(120s)
  tab = open_saved_samples("/?number=1041", on_tuesday_at: "08:05")
  close_unused(tab)
  behind_the_back_of(
    tab,
    1044,
    other => approve_new(other, "PDU 1B", "B8", tuesday, "10:00", "1 hour"),
  )
  undo_closing(tab)
  expect stage_in(tab) == "Closed" and tab.has_text(css("body"), "WP-1041 and WP-1045 together")
}

// WP-1041 and then WP-1045 have been started on A8, and this tab is at the second.
fn open_second_lock() -> BrowserTab {
  tab = open_two_on_a8("10:00", 1041)
  start_work(tab)
  tab.visit("/?number=1045")
  start_work(tab)
  tab
}

test "a lock that's put back is the later one, even in a tab with an unsaved edit" {
  set_time_limit(120s)
  tab = open_second_lock()
  if each(false, true) {
    tab.set_storage_full(true)
    tab.click("New request")
    tab.set_storage_full(false)
    tab.back()
  }

  other = open_tab("/?number=1041")
  hand_back(other)
  undo_closing(other)
  expect locks_in(tab) == ["Open and lock A8."]
  expect locks_in(other)
    == ["A8 is already locked for WP-1045, and only needs this permit's lock too."]
}

test "a hand-back isn't refused because another crew's was undone while the question was open" {
  set_time_limit(120s)
  tab = open_second_lock()
  other = open_tab("/?number=1041")
  hand_back(other)
  tab.type("Site engineer", "Donal")
  tab.click("Hand back")
  undo_closing(other)
  tab.click("The crew is clear")
  expect stage_in(tab) == "Closed" and locks_in(tab) == ["Leave A8 open for WP-1041."]
}
