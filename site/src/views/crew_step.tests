import test_tabs { open_tab }

test "a form that's left half filled is still there after a reload" with test_tabs {
  tab = open_tab("/")
  tab.type("Work to be done", "Thermal scan")
  tab.type("Company", "")
  tab.type("Person in charge", "Róisín Daly")
  tab.type("Rest of the crew", "Seán Óg")
  tab.press("enter")
  tab.reload()
  expect tab.value("Work to be done") == "Thermal scan"
  expect tab.value("Company") == ""
  expect tab.value("Person in charge") == "Róisín Daly"
  expect tab.is_visible("Lukas Petraitis") and tab.is_visible("Seán Óg")
}
