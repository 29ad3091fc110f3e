import test_tabs { css, open_tab, wait }
import ./helpers { finish_sample }

with test_tabs

test "the engineer gets each hour's exposures, which ease when the other work ends" {
  tab = open_tab("/?number=1043")
  rows = tab.texts(css("#hourly tbody tr"))
  expect rows.size == 8 + 8 + 7 + 7
  expect rows[8..23] == [
    "Hour 02 · Wed 3 Mar 2027, 15:00–16:00 7",
    "Púca Games Rack 101 No power This permit",
    "Carrig Mutual Racks 102 and 103 One feed, no battery Only together",
    "Fiachra Health Racks 201 and 202 One feed, no battery Only together",
    "Púca Games Racks 303 and 304 One feed, no battery Only together",
    "Slaney Freight Racks 104, 301 and 302 One feed, no battery Only together",
    "Tonn Media Rack 203 One feed, no battery Only together",
    "Tonn Media Rack 204 No battery Other work",
    "Hour 03 · Wed 3 Mar 2027, 16:00–17:00 6",
    "Púca Games Rack 101 No power This permit",
    "Carrig Mutual Racks 102 and 103 One feed This permit",
    "Fiachra Health Racks 201 and 202 One feed This permit",
    "Púca Games Racks 303 and 304 One feed This permit",
    "Slaney Freight Racks 104, 301 and 302 One feed This permit",
    "Tonn Media Rack 203 One feed This permit",
  ]
}

test "the hours are in order of time, and not of their names" {
  tab = open_tab("/")
  tab.type("Date", "2027-03-03")
  wait(1s)
  tab.type("Start", "23:00")
  tab.type("Length", "2 hours")
  finish_sample(tab)
  expect tab.texts(css("#hourly tbody button"))
    == ["Hour 01 · Wed 3 Mar 2027, 23:00–24:00 6", "Hour 02 · Thu 4 Mar 2027, 00:00–01:00 6"]
}

test "a search narrows the list, but the download has all of it" {
  tab = open_tab("/?number=1043")
  tab.type("Search", "Carrig")
  wait(1s)
  expect tab.count(css("#hourly .loss")) == 4
  expect tab.is_visible("This list is filtered, and has 4 of its 26 rows.")
  tab.click("Download all")
  file = tab.downloads()[0]
  text = file.text()
  expect file.name == "WP-1043-exposures.csv" and text.lines().size == 1 + 7 + 7 + 6 + 6
  expect text.lines()[1] == `"Wed 3 Mar 2027, 14:00–15:00",Púca Games,Rack 101,No power,This permit`
}
