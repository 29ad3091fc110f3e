import test_tabs { BrowserTab, css, open_tab, wait }
import ./helpers {
  acknowledge_all, approve_outage, finish_new, finish_sample, open_saved_samples, press_approve,
  revoke_approval, stage_in, wednesday,
}

with test_tabs

test "approving one of two overlapping requests sends the other back, in the contractor's tab" {
  contractor = open_tab("/")
  contractor.type("Date", "2027-03-03")
  wait(1s)
  contractor.type("Start", "17:00")
  finish_sample(contractor)

  engineer = open_tab("/?number=1043")
  expect engineer.has_text(css("#rivals"), "in these hours: WP-1044.")
  press_approve(engineer)
  expect engineer.is_visible("Approve work during which 1 rack will lose power?")
  engineer.click("Approve the outage")
  expect engineer.is_visible("Approved by Niamh")

  expect stage_in(contractor) == "Sent back"
  expect contractor.has_text(css("#setback"), "other work was approved")
  expect contractor.count(css(".cleared")) == 5 and contractor.count(css(".rack.loss-power")) == 12
}

test "an earlier permit shows what a later one adds, and where that was acknowledged" {
  tab = open_tab("/?number=1042")
  expect tab.texts(css(".totals dd")) == ["0", "1", "1", "8"]
  tab.visit("/?number=1043")
  approve_outage(tab)
  tab.click("WP-1042")
  expect tab.texts(css(".totals dd")) == ["1", "11", "5", "8"]
  expect tab.is_visible("The site on Wed 3 Mar, 14:00–15:00")
  expect tab.texts(css("#signers dd"))[3..] == [
    "Acknowledged on a permit approved later",
    "Acknowledged by Aoife Brennan, and the overlap on a permit approved later",
  ]
}

test "an outage isn't approved if the engineer backs out" {
  tab = open_tab("/?number=1043")
  press_approve(tab)
  tab.press("escape")
  expect stage_in(tab) == "Awaiting review"
}

test "a request that changes while the engineer is confirming isn't approved" {
  (engineer, contractor) = (open_tab("/?number=1043"), open_tab("/?number=1043"))
  press_approve(engineer)
  contractor.click("Reopen to edit")
  contractor.type("Length", "9 hours")
  acknowledge_all(contractor)
  contractor.click("Finish request")

  engineer.click("Approve the outage")
  expect engineer.is_visible("That permit has changed since you last saw it.")
  expect stage_in(engineer) == "Awaiting review"
}

test "a request isn't approved if other approved work changes while the engineer is confirming" {
  (engineer, colleague) = (open_tab("/?number=1043"), open_tab("/?number=1042"))
  press_approve(engineer)
  revoke_approval(colleague)

  engineer.click("Approve the outage")
  expect engineer.is_visible("That permit has changed since you last saw it.")
  expect stage_in(engineer) == "Awaiting review"
}

test "sending back needs a name and a reason, which the contractor sees" {
  tab = open_tab("/?number=1043")
  tab.click("Send back")
  expect tab.is_focused("Site engineer")
  tab.type("Site engineer", "Niamh")
  tab.click("Send back")
  expect tab.is_focused("Reason, if sending back")
  tab.type("Reason, if sending back", "Wait for UPS B.")
  tab.click("Send back")
  expect tab.texts(css("#setback")) == ["Niamh sent this back: Wait for UPS B."]
}

test "a revoked permit no longer counts against others" {
  tab = open_tab("/?number=1041")
  revoke_approval(tab)
  expect tab.texts(css("#setback")) == ["This permit's approval was revoked."]
  tab.visit("/?number=1044")
  expect tab.texts(css(".loss-power .rack-number")) == ["204"]
}

test "the engineer isn't warned of a request in other hours" {
  tab = open_tab("/")
  finish_sample(tab)
  expect stage_in(tab) == "Awaiting review" and tab.count(css("#rivals")) == 0
}

test "the engineer's reason is still there after a look at the other work" {
  tab = open_tab("/?number=1043")
  tab.type("Reason, if sending back", "Wait for UPS B.")
  tab.click("WP-1042")
  tab.back()
  expect tab.value("Reason, if sending back") == "Wait for UPS B."
}

test "a reason isn't offered for another request, or again once it's been sent" {
  tab = open_tab("/")
  finish_sample(tab)
  tab.type("Reason, if sending back", "Wait for PDU 1A.")
  tab.visit("/?number=1043")
  expect tab.value("Reason, if sending back") == ""

  tab.back()
  tab.type("Site engineer", "Niamh")
  tab.click("Send back")
  tab.click("Finish request")
  expect tab.value("Reason, if sending back") == ""
}

// The sample draft, finished for just the hour that the clock is in.
fn open_present_request() -> BrowserTab {
  tab = open_tab("/")
  tab.type("Date", "2027-03-01")
  wait(1s)
  tab.type("Start", "09:00")
  tab.type("Length", "1 hour")
  finish_sample(tab)
  tab
}

test "a yes that comes after the work has ended doesn't approve it" {
  set_time_limit(120s)
  tab = open_present_request()
  press_approve(tab)
  wait(1h)
  tab.click("Approve the outage")
  expect tab.is_visible("The work period has already ended.")
  expect stage_in(tab) == "Awaiting review"
}

test "a request can be approved in its last hour, and then can't be revoked" {
  set_time_limit(120s)
  tab = open_present_request()
  approve_outage(tab)
  expect stage_in(tab) == "Approved" and not tab.is_visible("Revoke approval")
  expect tab.has_text(css("#irrevocable"), "B5, B6 and B7 may be open")
}

test "a permit can be revoked in the last minute before its work begins" {
  tab = open_saved_samples("/?number=1041", on_tuesday_at: "07:59")
  revoke_approval(tab)
  tab.reload()
  expect tab.texts(css("#setback")) == ["This permit's approval was revoked."]
}

test "a yes that comes as the work begins doesn't revoke it" {
  tab = open_saved_samples("/?number=1041", on_tuesday_at: "07:59")
  tab.click("Revoke approval")
  wait(1m)
  tab.click("Revoke")
  expect tab.is_visible("The work period has already begun, so the permit can't be revoked.")
  tab.reload()
  expect stage_in(tab) == "Approved"
}

test "work that's under way can't be revoked, and counts against the other feed" {
  tab = open_saved_samples("/?number=1041", on_tuesday_at: "09:00")
  expect not tab.is_visible("Revoke approval")
  expect tab.texts(css("#irrevocable")) == [
    "It can't be revoked, as its work period has begun and A8 may be open. It counts for all its hours, unless it's closed.",
  ]

  tab.click("New request")
  tab.type("Equipment to service", "PDU 1B")
  tab.click("Open B8")
  tab.type("Date", "2027-03-02")
  wait(1s)
  tab.type("Start", "10:00")
  tab.type("Length", "2 hours")
  expect tab.texts(css(".customer h3")) == ["Carrig Mutual", "Púca Games", "Slaney Freight"]
  for hour in ["10:00", "11:00"] {
    tab.click("Tue 2 Mar, {hour}")
    expect tab.texts(css(".loss-power .rack-number")) == ["101", "102", "103", "104"]
  }
}

test "work that has ended can't be revoked, and its page says why" {
  tab = open_saved_samples("/?number=1041", on_tuesday_at: "12:00")
  expect not tab.is_visible("Revoke approval")
  expect tab.texts(css("#irrevocable")) == ["It can't be revoked, as its work period has ended."]
}

test "the engineer is told of each request that awaits review in the same hours" {
  set_time_limit(120s)
  tab = open_saved_samples("/")
  finish_new(tab, "PDU 2A", "A9", wednesday, "16:00", "2 hours")
  finish_new(tab, "PDU 2B", "B9", wednesday, "17:00", "2 hours")
  finish_new(tab, "PDU 3", "T1", wednesday, "18:00", "1 hour")
  expect stage_in(tab) == "Awaiting review"
  tab.visit("/?number=1043")
  expect tab.texts(css("#rivals")) == [
    "Also awaiting review in these hours: WP-1045 and WP-1046. Approving this permit sends back any whose exposure it grows.",
  ]
}
