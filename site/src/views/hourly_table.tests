import test_tabs { BrowserTab, css, open_tab, wait }
import ./helpers { finish_sample }

with test_tabs

test "the engineer gets each hour's exposures, which ease when the other work ends" {
  tab = open_tab("/?number=1043")
  rows = tab.texts(css("#hourly tbody tr"))
  expect rows.size == 8 + 8 + 7 + 7
  expect rows[8..23] == [
    "Hour 02 · Wed 3 Mar 2027, 15:00–16:00 7",
    "Púca Games Rack 101 No power This permit",
    "Carrig Mutual Racks 102 and 103 One feed, no battery Only together",
    "Fiachra Health Racks 201 and 202 One feed, no battery Only together",
    "Púca Games Racks 303 and 304 One feed, no battery Only together",
    "Slaney Freight Racks 104, 301 and 302 One feed, no battery Only together",
    "Tonn Media Rack 203 One feed, no battery Only together",
    "Tonn Media Rack 204 No battery Other work",
    "Hour 03 · Wed 3 Mar 2027, 16:00–17:00 6",
    "Púca Games Rack 101 No power This permit",
    "Carrig Mutual Racks 102 and 103 One feed This permit",
    "Fiachra Health Racks 201 and 202 One feed This permit",
    "Púca Games Racks 303 and 304 One feed This permit",
    "Slaney Freight Racks 104, 301 and 302 One feed This permit",
    "Tonn Media Rack 203 One feed This permit",
  ]
}

test "the hours are in order of time, and not of their names" {
  tab = open_tab("/")
  tab.type("Date", "2027-03-03")
  wait(1s)
  tab.type("Start", "23:00")
  tab.type("Length", "2 hours")
  finish_sample(tab)
  expect tab.texts(css("#hourly tbody button"))
    == ["Hour 01 · Wed 3 Mar 2027, 23:00–24:00 6", "Hour 02 · Thu 4 Mar 2027, 00:00–01:00 6"]
}

test "a search narrows the list, but the download has all of it" {
  tab = open_tab("/?number=1043")
  tab.type("Search", "Carrig")
  wait(1s)
  expect tab.count(css("#hourly .loss")) == 4
  expect tab.is_visible("This list is filtered, and has 4 of its 26 rows.")
  tab.click("Download all")
  file = tab.downloads()[0]
  text = file.text()
  expect file.name == "WP-1043-exposures.csv" and text.lines().size == 1 + 7 + 7 + 6 + 6
  expect text.lines()[1] == `"Wed 3 Mar 2027, 14:00–15:00",Púca Games,Rack 101,No power,This permit`
}

test "a printout says so if a folded hour's rows are left out of it" {
  tab = open_tab("/?number=1043")
  first_hour = css("#hourly tbody button", showing: "Hour 01")
  tab.click(first_hour)
  tab.set_printing(true)
  expect tab.count(css("#hourly .loss")) == 26 - 7
  expect tab.texts(css("#hourly .warning")) == ["Folded hours hide 7 rows."]

  tab.set_printing(false)
  tab.click(first_hour)
  expect tab.count(css("#hourly .warning")) == 0
}

// The sample draft, stretched from 10:00 on Tuesday to 10:00 on Friday.
fn open_longest_permit() -> BrowserTab {
  tab = open_tab("/")
  tab.type("Length", "72 hours")
  finish_sample(tab)
  tab
}

// Its rows in the first two hours, which it shares with the PDU's repair, and then in the rest.
const rows_in_overlap: List<List<Text>> = [
  ["Carrig Mutual", "Racks 102 and 103", "No power", "Only together"],
  ["Púca Games", "Rack 101", "No power", "Other work"],
  ["Slaney Freight", "Rack 104", "No power", "Only together"],
  ["Tonn Media", "Rack 204", "No power", "This permit"],
  ["Fiachra Health", "Racks 201 and 202", "One feed", "This permit"],
  ["Púca Games", "Racks 303 and 304", "One feed", "This permit"],
  ["Slaney Freight", "Racks 301 and 302", "One feed", "This permit"],
  ["Tonn Media", "Rack 203", "One feed", "This permit"],
]

const rows_alone: List<List<Text>> = [
  ["Tonn Media", "Rack 204", "No power", "This permit"],
  ["Carrig Mutual", "Racks 102 and 103", "One feed", "This permit"],
  ["Fiachra Health", "Racks 201 and 202", "One feed", "This permit"],
  ["Púca Games", "Racks 303 and 304", "One feed", "This permit"],
  ["Slaney Freight", "Racks 104, 301 and 302", "One feed", "This permit"],
  ["Tonn Media", "Rack 203", "One feed", "This permit"],
]

// Each of its hours with that hour's rows, worked out without any of the page's code.
fn longest_permit_hours() -> List<(Text, List<List<Text>>)> {
  List.filled_by(72, i => {
    (day, hour) = (["Tue 2", "Wed 3", "Thu 4", "Fri 5"][(10 + i) / 24], (10 + i) % 24)
    rows = if i < 2 { rows_in_overlap } else { rows_alone }
    ("{day} Mar 2027, {hour.zero_pad(2)}:00–{(hour + 1).zero_pad(2)}:00", rows)
  })
}

fn longest_permit_lines() -> List<Text> {
  var lines = List<Text>()
  for i, (hour, rows) in longest_permit_hours() {
    lines.push("Hour {(i + 1).zero_pad(2)} · {hour} {rows.size}")
    lines.append(rows.map(cells => cells.join(" ")))
  }

  lines
}

// The list also draws some lines beyond the window and under the header, which can't be read.
fn lines_in_view(tab: BrowserTab, window_height: Int) -> List<Text> {
  drawn = css("#hourly tbody tr:has(button, .loss)")
  (lines, boxes) = (tab.texts(drawn), tab.bounding_boxes(drawn))
  header = tab.bounding_box(css(".shell > header"))
  top = max(header.y + header.height, 0.0)

  var in_view = List<Text>()
  for i, box in boxes {
    if top <= box.y and box.y + box.height <= F64(window_height) { in_view.push(lines[i]) }
  }

  in_view
}

test "the engineer can scroll to every row of a 72-hour permit" {
  set_time_limit(120s)
  (width, height) = each((1280, 1200), (390, 2400))
  tab = open_longest_permit()
  tab.resize(width, height)
  tab.click("exposures by hour")

  // Each screenful overlaps the last by more than an hour, so they're joined at a heading.
  var read = List<Text>()
  loop {
    in_view = lines_in_view(tab, height)
    first = in_view.find_where(it => it.starts_with("Hour")) else panic("no heading is in view")
    joined = read[..read.find(in_view[first]) else read.size] + in_view[first..]
    if joined == read { break }
    read = joined
    tab.scroll_by(css("html"), 0.0, F64(height) * 0.5)
  }

  expect read == longest_permit_lines()
  expect tab.count(css("#hourly .warning")) == 0
}

test "a 72-hour permit prints in full, wherever the list is scrolled to" {
  set_time_limit(120s)
  tab = open_longest_permit()
  tab.scroll_by(css("h1"), 0.0, each(0.0, 8000.0))
  drawn = css("#hourly tbody tr")
  expect tab.count(drawn) < 100

  tab.set_printing(true)
  expect tab.texts(drawn) == longest_permit_lines()
  expect tab.count(css("#hourly .warning")) == 0

  // Paper can't scroll, so no box may cut the list short.
  last = tab.bounding_boxes(drawn).last() else panic("the list has rows")
  for around in tab.bounding_boxes(css("#hourly, #hourly :has(tbody), :has(#hourly)")) {
    expect last.y + last.height <= around.y + around.height
  }
}

test "a 72-hour permit downloads in full" {
  set_time_limit(120s)
  tab = open_longest_permit()
  tab.click("Download all")

  var expected = List<Text>()
  for (hour, rows) in longest_permit_hours() {
    for cells in rows {
      expected.push(([hour] + cells).map(it => if it.has(',') { "\"{it}\"" } else { it }).join(","))
    }
  }

  expect tab.downloads()[0].text().lines()[1..].map(it => "{it}") == expected
}
