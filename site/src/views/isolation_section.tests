import test_tabs { css, open_tab, role }

with test_tabs

test "the form names the live path, and offers the breaker that's nearest the work" {
  tab = open_tab("/")
  expect tab.is_visible("Output board B is still live")
  expect tab.is_visible("Power can reach it from Battery A, through A4, A5, A7 and B7.")
  tab.click("Open B7")
  expect tab.is_visible("Output board B is isolated")
  expect tab.texts(css(".done h2")).has("Equipment and isolation")
}

test "choosing other equipment checks the isolation again" {
  tab = open_tab("/")
  tab.click("Open B7")
  tab.type("Equipment to service", "UPS B")
  expect not tab.texts(css(".done h2")).has("Equipment and isolation")
  tab.click("Open B4")
  tab.click("Open B3")
  expect tab.is_visible("UPS B is isolated")
}

test "a breaker that only another permit opens doesn't count, and the form says why" {
  tab = open_tab("/")
  tab.type("Equipment to service", "PDU 1A")
  expect tab.is_visible("PDU 1A is still live")
  expect tab.is_visible("Other work opens A8, but that crew may finish before you do.")
}

test "the list of breakers and the diagram follow each other" {
  tab = open_tab("/")
  tab.type("Breakers to open", "pdu 3")
  tab.click(role(:option, "T1 PDU 3 supply"))
  tab.click("Breaker B5")
  expect tab.texts(css(".breaker[aria-pressed=true]")) == ["B6", "T1"]
  expect tab.is_visible("B6 UPS B bypass") and not tab.is_visible("B5 UPS B output")
}
