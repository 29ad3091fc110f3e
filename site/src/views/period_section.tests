import test_tabs { BrowserTab, css, open_blank_tab, open_tab, wait }
import ./helpers { acknowledge_all, open_saved_samples }

with test_tabs

test "the date, the start and the length set the period, in Irish time wherever the reader is" {
  tab = open_blank_tab()
  tab.set_time_zone("Asia/Tokyo")
  tab.visit("/")
  tab.type("Date", "2027-07-09")
  tab.focus("Start")
  expect tab.texts(css("#period")) == ["Fri 9 Jul 2027, 10:00–16:00, Irish time"]
  expect tab.value("Date") == "2027-07-09"
  tab.type("Start", "22:00")
  tab.type("Length", "5 hours")
  expect tab.texts(css("#period")) == ["Fri 9 Jul 2027, 22:00 to Sat 10 Jul, 03:00, Irish time"]
}

test "a date that can't be booked changes nothing, and the field goes back" {
  tab = open_tab("/")
  tab.type("Date", each("", "0002-03-02", "9999-12-31"))
  tab.focus("Length")
  expect tab.value("Date") == "2027-03-02"
  expect tab.texts(css("#period")) == ["Tue 2 Mar 2027, 10:00–16:00, Irish time"]
}

test "a long period takes in every approved permit, but not one that awaits review" {
  tab = open_tab("/")
  tab.type("Length", "72 hours")
  expect tab.texts(css("#other-work p")) == [
    "WP-1041 opens A8 on Tue 2 Mar, 08:00–12:00.",
    "WP-1042 opens B3, B4 and B5 on Wed 3 Mar, 08:00–16:00.",
  ]

  tab.click("Move clear of it, to Wed 3 Mar, 16:00")
  expect tab.value("Date") == "2027-03-03"
  expect tab.is_visible("No other approved work shares these hours.")
}

test "an hour that was picked isn't shown once the period has left it" {
  tab = open_tab("/")
  tab.click("Tue 2 Mar, 11:00")
  tab.click("Move clear of it, to Tue 2 Mar, 12:00")
  expect tab.is_visible("The site on Tue 2 Mar, 12:00–13:00")
}

test "the night that the clocks go back has its extra hour" {
  tab = open_tab("/")
  tab.type("Date", "2027-10-31")
  wait(1s)
  tab.type("Start", "00:00")
  expect tab.texts(css(".hour")) == ["00", "01", "01", "02", "03", "04"]
}

test "a start that's chosen just after the date isn't undone when the pause ends" {
  tab = open_tab("/")
  tab.type("Date", "2027-03-05")
  tab.type("Start", "09:00")
  wait(2s)
  expect tab.texts(css("#period")) == ["Fri 5 Mar 2027, 09:00–15:00, Irish time"]
}

fn type_into_list(tab: BrowserTab, list: Str, keys: Str) {
  _ = tab.bounding_box(list)  // This moves the test to Chromium, whose lists act on keys.
  tab.focus(list)
  for key in keys.chars { tab.press("{key}") }
}

test "typing a shorter length clears nothing, though the list passes a longer one" {
  tab = open_tab("/")
  tab.type("Length", "12 hours")
  acknowledge_all(tab)
  type_into_list(tab, "Length", "10")
  wait(2s)
  expect tab.texts(css("#period")) == ["Tue 2 Mar 2027, 10:00–20:00, Irish time"]
  expect tab.has_text(css("#signed"), "5 of 5")
}

// The customers accept 10:00 to 06:00. Some of these pass outside that, and some end outside it.
test "only the hours that the keys end on are judged, and those are always saved" {
  set_time_limit(120s)
  (list, keys) = each(
    ("Start", "10"),
    ("Start", "13"),
    ("Start", "09"),
    ("Length", "20"),
    ("Length", "21"),
    ("Length", "12"),
  )
  is_left = each(true, false)
  tab = open_tab("/")
  tab.type("Length", "20 hours")
  acknowledge_all(tab)
  signed_from = tab.value("Start").to_int() else panic("a start is a number")
  tab.type("Length", "18 hours")
  tab.type("Start", "12:00")

  type_into_list(tab, list, keys)
  start = tab.value("Start").to_int() else panic("a start is a number")
  length = tab.value("Length").to_int() else panic("a length is a number")
  if is_left { tab.focus("Company") } else { wait(2s) }

  tab.reload()
  expect tab.value("Start") == "{start}" and tab.value("Length") == "{length}"
  is_accepted = signed_from <= start and start + length <= signed_from + 20
  expect tab.count(css(".signature")) == if is_accepted { 5 } else { 0 }
}

fn period_in(tab: BrowserTab) -> Text { tab.texts(css("#period")).join("") }

test "a typed number gives those hours, and clears acknowledgments only if they grow" {
  set_time_limit(120s)
  tab = open_saved_samples("/")
  tab.click("Open B7")
  acknowledge_all(tab)
  for (list, keys, hours, signed) in [
    ("Length", "3", "10:00–13:00", 5),
    ("Start", "11", "11:00–14:00", 5),
    ("Length", "99", "11:00–14:00", 5),
    ("Start", "9", "09:00–12:00", 0),
  ] {
    type_into_list(tab, list, keys)
    wait(2s)
    expect period_in(tab) == "Tue 2 Mar 2027, {hours}, Irish time"
    expect tab.count(css(".signature")) == signed and tab.count(css(".cleared")) == 5 - signed
  }
}

test "a number that's typed after a click on the list gives that length too" {
  set_time_limit(120s)
  (keys, length) = each(("3", "3"), ("11", "11"), ("99", "6"))
  tab = open_tab("/")
  _ = tab.bounding_box("Length")
  tab.click("Length")
  for key in keys.chars { tab.press("{key}") }
  if each(true, false) { tab.press("enter") } else { wait(2s) }
  expect tab.count(css("select:open")) == 0 and tab.is_focused("Length")
  tab.reload()
  expect tab.value("Length") == length
}

// Every number below `limit`, in an order that jumps up and down. Every other one has two digits.
fn scrambled_numbers(limit: Int) -> List<(Int, Text)> {
  List.filled_by(limit, i => {
    number = i * 31 % limit
    (number, number.zero_pad(1 + i % 2))
  })
}

test "any number that's typed in Length gives that length, or nothing if there's none" {
  set_time_limit(120s)
  tab = open_tab("/")
  var expected = 6
  for (number, keys) in scrambled_numbers(75) {
    type_into_list(tab, "Length", keys)
    tab.focus("Company")
    if 1 <= number <= 72 { expected = number }
    expect tab.count(css(".hour")) == expected and tab.value("Length") == "{expected}"
  }
}

test "any number that's typed in Start gives that hour, even on a night when the clocks change" {
  set_time_limit(120s)
  (date, one_o_clock) =
    each(("2027-03-02", some("01:00")), ("2027-03-28", none), ("2027-10-31", some("01:00 IST")))
  tab = open_tab("/")
  tab.type("Date", date)
  var expected = "10:00"
  for (number, keys) in scrambled_numbers(26) {
    type_into_list(tab, "Start", keys)
    tab.focus("Company")
    if number == 1 {
      expected = one_o_clock else expected
    } else if number < 24 {
      expected = "{number.zero_pad(2)}:00"
    }

    expect period_in(tab).contains("2027, {expected}") and tab.value("Date") == date
  }
}

test "each run of keys is read by itself, and counts only once they stop" {
  set_time_limit(120s)
  tab = open_tab("/")
  _ = tab.bounding_box("Length")
  for (list, keys, hours) in [
    ("Length", "1", "10:00–11:00"),
    ("Length", "2", "10:00–12:00"),
    ("Length", "down down up", "10:00–13:00"),
    ("Length", "4 space h", "10:00–14:00"),
    ("Length", "1 . 5", "10:00–14:00"),
    ("Length", "- 2", "10:00–14:00"),
    ("Length", "1 backspace 5", "10:00–15:00"),
    ("Length", "end home up right", "10:00–12:00"),
    ("Start", "9 : 0 0", "09:00–11:00"),
    ("Start", "8 : 3 0", "09:00–11:00"),
    ("Start", "1 4 down", "15:00–17:00"),
    ("Start", "up 7", "07:00–09:00"),
  ] {
    before = period_in(tab)
    for key in keys.words() { tab.press_in(list, key) }
    expect period_in(tab) == before
    wait(2s)
    expect period_in(tab) == "Tue 2 Mar 2027, {hours}, Irish time"
  }
}

test "a length that's picked from the open list counts at once" {
  set_time_limit(120s)
  tab = open_tab("/")
  _ = tab.bounding_box("Length")
  if each(true, false) {
    tab.click("Length")
    tab.click(css("#length option", text: "4 hours"))
  } else {
    tab.focus("Length")
    for key in ["space", "up", "up", each("enter", "tab")] { tab.press(key) }
  }

  expect period_in(tab) == "Tue 2 Mar 2027, 10:00–14:00, Irish time"
}
