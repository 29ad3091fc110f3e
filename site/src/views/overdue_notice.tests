import test_tabs { BrowserTab, css, wait }
import ./helpers {
  approve_new, hand_back, open_saved_samples, return_at, stage_in, start_work, tuesday, wednesday,
}

with test_tabs

const notice: List<Text> = [
  "WP-1041 is overdue, and still has A8 open. Its hours ended on Tue 2 Mar, 12:00.",
  "Exposures count only booked hours. To book more time, the crew makes a new request.",
]

fn notice_in(tab: BrowserTab) -> List<Text> { tab.texts(css("#overdue p")) }

test "every screen has a notice from the moment that a permit is overdue" {
  set_time_limit(120s)
  tab = open_saved_samples("/?number=1041", on_tuesday_at: "11:59")
  start_work(tab)
  wait(58s)
  expect stage_in(tab) == "In progress" and notice_in(tab) == []
  wait(1100ms)
  expect stage_in(tab) == "Overdue" and notice_in(tab) == notice

  for address in ["/?number=1044", "/?number=1043", "/?number=1042", "/?number=7", "/?all=true"] {
    tab.visit(address)
    expect notice_in(tab) == notice
  }

  expect tab.texts(css("tbody .badge")).last() == "Overdue"
  tab.click(css("#overdue a"))
  expect tab.address() == "/?number=1041"
}

test "a permit that was never started brings no notice, and holds no lock" {
  tab = return_at(open_saved_samples("/"), wednesday, "09:15", 1041)
  expect stage_in(tab) == "Expired" and notice_in(tab) == []
  tab.visit("/?all=true")
  expect tab.is_visible("There are no locks on any breaker.")
}

// WP-1041 runs late, and at 12:10 WP-1045 is refused its start on the other feed.
fn refuse_the_other_feed() -> BrowserTab {
  var tab = open_saved_samples("/")
  approve_new(tab, "PDU 1B", "B8", tuesday, "12:00", "2 hours")
  expect tab.texts(css(".loss-feed .rack-number")) == ["102", "103", "104"]
  approve_new(tab, "PDU 2A", "A9", tuesday, "12:00", "2 hours")
  tab = return_at(tab, tuesday, "08:00", 1041)
  start_work(tab)

  tab = return_at(tab, tuesday, "12:10", 1045)
  start_work(tab)
  expect stage_in(tab) == "Approved"
    and tab.is_visible(
      "The work can't start. With the breakers that are locked now, it would take more than its exposures show for this hour. Racks 102, 103 and 104 would have no power. WP-1041 is overdue."
    )
  tab
}

test "an overdue permit holds up the other feed until it's handed back, and no other work" {
  set_time_limit(120s)
  var tab = refuse_the_other_feed()
  tab.visit("/?number=1046")
  start_work(tab)
  expect stage_in(tab) == "In progress"

  tab = return_at(tab, tuesday, "12:20", 1041)
  hand_back(tab)
  expect notice_in(tab) == [] and tab.texts(css(".hour")) == ["08", "09", "10", "11"]
  tab.visit("/?number=1045")
  start_work(tab)
  expect stage_in(tab) == "In progress"
}

test "once more time is booked and accepted, the other feed can start beside an overdue permit" {
  set_time_limit(120s)
  tab = refuse_the_other_feed()
  approve_new(tab, "PDU 1A", "A8", tuesday, "12:00", "2 hours")
  expect tab.texts(css(".loss-power .rack-number")) == ["101", "102", "103", "104"]
  tab.visit("/?number=1045")
  start_work(tab)
  expect stage_in(tab) == "In progress" and notice_in(tab) == notice
}
