import test_tabs { css, open_tab, wait }

with test_tabs

test "the diagram shows this permit's breakers together with the other work's" {
  tab = open_tab("/")
  expect tab.texts(css(".breaker.open")) == ["A8", "B5", "B6"]
  expect tab.texts(css(".breaker[aria-pressed=true]")) == ["B5", "B6"]
  expect tab.texts(css(".loss-power .rack-number")) == ["101", "102", "103", "104", "204"]
  expect tab.texts(css(".loss-feed .rack-number"))
    == ["201", "202", "203", "301", "302", "303", "304"]
}

test "equipment that can be backfed isn't drawn as dead until its last breaker is open" {
  tab = open_tab("/")
  expect tab.texts(css(".equipment.dead")) == ["PDU 1A"]
  expect tab.texts(css(".work-tag")) == ["LIVE"]
  expect tab.count(css(".live-path")) == 4 and tab.count(css(".live-path[data-tag=b7]")) == 1

  tab.click("Breaker B7")
  expect tab.texts(css(".equipment.dead")) == ["PDU 1A", "Output B", "PDU 1B", "PDU 2B"]
  expect tab.texts(css(".equipment.from_b")) == ["Feed B", "TX B", "Main B", "UPS B"]
  expect tab.texts(css(".work-tag")) == ["ISOLATED"] and tab.count(css(".live-path")) == 0
}

test "a breaker works from the keyboard, and stays as it was left after a reload" {
  tab = open_tab("/")
  tab.press_in("Breaker B5", "space")
  tab.reload()
  expect tab.texts(css(".breaker.open")) == ["A8", "B6"]
}

test "each wire and cord has the color of what it's connected to" {
  tab = open_tab("/")
  tab.click("Open B7")

  // One side of A8, B5, B6 and B7 is dead, and so are both sides of B8 and B9.
  expect tab.count(css(".wire.dead:not(.cord)")) == 8

  // Feed A still gets to three racks in row 2 and four in row 3.
  expect tab.count(css(".cord.from_a")) == 7 and tab.count(css(".cord.dead")) == 11
}

test "the engineer can find out what a breaker is with the keyboard, but can't change it" {
  tab = open_tab("/?number=1043")
  tab.press_in("Breaker A1", "tab")
  expect tab.is_focused("Breaker A2")
  wait(1s)
  expect tab.is_visible("Main board A incomer")
  tab.press("enter")
  expect tab.texts(css(".breaker[aria-pressed=true]")) == ["A1", "A2"]
}
