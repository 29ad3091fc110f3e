import test_tabs { css, open_tab }

with test_tabs

test "the timeline shows where the other work overlaps, and what each hour loses" {
  tab = open_tab("/")
  expect tab.texts(css(".hour")) == ["10", "11", "12", "13", "14", "15"]
  expect tab.texts(css(".names a")) == ["WP-1041 · PDU 1A"]
  expect tab.texts(css(".hour:has(.other-work)")) == ["10", "11"]
  expect tab.texts(css(`.hour:has([data-tip="Rack 102: No power"])`)) == ["10", "11"]
  expect tab.count(css(".hour .loss-power")) == 2 * 5 + 4 * 1
  expect tab.count(css(".hour .loss-feed")) == 2 * 7 + 4 * 10
}

test "picking an hour shows the site as it is then" {
  tab = open_tab("/")
  expect tab.is_visible("The site on Tue 2 Mar, 10:00–11:00")
  tab.click("Tue 2 Mar, 12:00")
  expect tab.is_visible("The site on Tue 2 Mar, 12:00–13:00")
  expect tab.texts(css(".breaker.open")) == ["B5", "B6"]
  expect tab.texts(css(".loss-power .rack-number")) == ["204"]
}

test "a customer's name is on the same row as their racks" {
  tab = open_tab("/")
  expect tab.texts(css(".names > :last-child")) == ["Tonn Media"]
  stripe = css(".hour[aria-pressed=true] > :last-child > :last-child")
  expect tab.attribute(stripe, "data-tip") == "Rack 204: No power"
}
