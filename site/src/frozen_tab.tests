// A tab that didn't hear another's save, and so acts on a register that's out of date.
import test_tabs { BrowserTab, css, open_tab, wait }
import ./rules/permit { Plan }
import ./views/helpers {
  acknowledge_all, add_to_crew, approve_new, approve_outage, close_unused, open_saved_samples,
  save_while_frozen, saved_register, stage_in, tuesday, undo_closing,
}

with test_tabs

test "typing in a tab that missed an approval doesn't undo it" {
  contractor = open_tab("/")
  save_while_frozen(contractor, 1043, approve_outage)
  contractor.type("Company", "Lee Power")
  contractor.visit("/?number=1043")
  expect stage_in(contractor) == "Approved"
}

test "a customer can't sign in a tab that missed an approval in their hours" {
  contractor = open_tab("/")
  contractor.type("Length", "30 hours")
  save_while_frozen(contractor, 1043, approve_outage)
  contractor.type("Name for Fiachra Health", "Anil")
  expect contractor.count(css("#customer-fiachra .loss-power")) == 0

  contractor.click("Acknowledge for Fiachra Health")
  expect contractor.has_text(css("body"), "The exposure has just grown.")
  expect contractor.count(css("#customer-fiachra .loss-power")) == 1
  contractor.click("Acknowledge for Fiachra Health")
  expect contractor.has_text(css("#signed"), "1 of 5")
}

test "a tab that missed a breaker being taken off the list can't finish the request" {
  contractor = open_tab("/")
  contractor.click("Open B7")
  acknowledge_all(contractor)
  save_while_frozen(contractor, 1044, other => other.press_in("Breaker B7", "enter"))
  contractor.click("Finish request")
  expect contractor.is_visible("The request isn't ready to finish.")
  expect contractor.texts(css("#obstacles li")) == ["Isolate Output board B"]
}

test "a tab that missed an approval on the other feed can't undo a closing over it" {
  set_time_limit(120s)
  tab = open_saved_samples("/?number=1041", on_tuesday_at: "08:05")
  close_unused(tab)
  save_while_frozen(
    tab,
    1044,
    other => approve_new(other, "PDU 1B", "B8", tuesday, "10:00", "1 hour"),
  )
  undo_closing(tab)
  expect stage_in(tab) == "Closed" and tab.has_text(css("body"), "WP-1041 and WP-1045 together")
}

fn list_breaker(tab: BrowserTab, label: Str) {
  tab.type("Breakers to open", label)
  tab.press("down")
  tab.press("enter")
}

test "a tab that missed a new breaker and crew member keeps them when it adds its own" {
  tab = open_tab("/")
  save_while_frozen(tab, 1044, other => list_breaker(other, "A9 PDU 2A supply"))
  list_breaker(tab, "T1 PDU 3 supply")
  expect tab.texts(css(".breaker[aria-pressed=true]")) == ["A9", "B5", "B6", "T1"]

  save_while_frozen(tab, 1044, other => add_to_crew(other, "Seán"))
  add_to_crew(tab, "Mary")
  expect tab.is_visible("Seán") and tab.is_visible("Mary")
}

// One for each of the form's fields, and one for the diagram.
type Edit = equipment | listed | flipped | date | start | length | title | company | lead | crew

// The two tabs enter different values, so that either's loss would show.
fn make_edit(tab: BrowserTab, kind: Edit, turn: Size) {
  match kind {
    :equipment => tab.type("Equipment to service", ["PDU 1B", "PDU 2B"][turn])
    :listed => list_breaker(tab, ["A9 PDU 2A supply", "T1 PDU 3 supply"][turn])
    :flipped => tab.press_in(["Breaker B3", "Breaker B4"][turn], "enter")
    :date => {
      tab.type("Date", ["2027-03-05", "2027-07-06"][turn])
      wait(1s)
    }
    :start => tab.type("Start", ["07:00", "21:00"][turn])
    :length => tab.type("Length", ["3 hours", "9 hours"][turn])
    :title => tab.type("Work to be done", "Job {turn}")
    :company => tab.type("Company", "Firm {turn}")
    :lead => tab.type("Person in charge", "Lead {turn}")
    :crew => add_to_crew(tab, "Fitter {turn}")
  }
}

fn edit_everything(tab: BrowserTab) {
  for kind in Edit.all { make_edit(tab, kind, 0) }
}

fn saved_plan(tab: BrowserTab) -> Plan {
  var plan = saved_register(tab).draft(1044).plan
  plan.job.crew.sort()
  plan
}

test "an edit gives the same plan, whether or not its tab heard of the edits before it" {
  set_time_limit(120s)
  last = each(Edit.all)
  (informed, frozen) = (open_tab("/", browser: "informed"), open_tab("/"))
  edit_everything(informed)
  make_edit(informed, last, 1)
  save_while_frozen(frozen, 1044, edit_everything)
  make_edit(frozen, last, 1)
  expect saved_plan(frozen) == saved_plan(informed)
}

test "an edit isn't blamed for an acknowledgment that was withdrawn in another tab" {
  tab = open_tab("/")
  acknowledge_all(tab)
  save_while_frozen(tab, 1044, other => other.click("Withdraw for Tonn Media"))
  tab.type("Company", "Lee Power")
  expect not tab.has_text(css("body"), "The exposure grew")
}

type Missed = signing | withdrawal | growth | approval

test "the warning names just those whom this edit cleared, whatever its tab missed" {
  missed = each(Missed.all)
  tab = open_tab("/")
  tab.press_in("Breaker B7", "enter")
  if missed != :signing { acknowledge_all(tab) }
  save_while_frozen(tab, 1044, other => match missed {
    :signing => acknowledge_all(other)
    :withdrawal => other.click("Withdraw for Púca Games")
    :growth => other.type("Length", "7 hours")
    :approval => {
      other.click("Finish request")
      approve_outage(other)
    }
  })

  tab.press_in("Breaker T1", "enter")
  expect match missed {
    :signing =>
      tab.has_text(css("body"), "The exposure grew, so Púca Games and Slaney Freight must")
    :withdrawal => tab.has_text(css("body"), "The exposure grew, so Slaney Freight must")
    :growth | :approval => not tab.has_text(css("body"), "The exposure grew")
  }
}
