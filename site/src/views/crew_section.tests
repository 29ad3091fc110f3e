import test_tabs { BrowserTab, css, open_tab }
import ./helpers { add_to_crew, finish_sample, saved_register, saved_text }

test "a form that's left half filled is still there after a reload" with test_tabs {
  tab = open_tab("/")
  tab.type("Work to be done", "Thermal scan")
  tab.type("Company", "")
  tab.type("Person in charge", "Róisín Daly")
  add_to_crew(tab, "Seán Óg")
  tab.reload()
  expect tab.value("Work to be done") == "Thermal scan"
  expect tab.value("Company") == ""
  expect tab.value("Person in charge") == "Róisín Daly"
  expect tab.is_visible("Lukas Petraitis") and tab.is_visible("Seán Óg")
}

fn says_listed(tab: BrowserTab, name: Str) -> Bool {
  tab.has_text(
    css("body"),
    "{name} is listed already. If this is someone else, add something that tells the two apart.",
  )
}

test "each entry is one person, and a name that's listed already is asked about" with test_tabs {
  set_time_limit(120s)
  tab = open_tab("/")
  for name in ["Walsh, Pat", "Walsh, Mary", "Seán Murphy"] { add_to_crew(tab, name) }
  expect not says_listed(tab, "Seán Murphy")
  add_to_crew(tab, "Seán Murphy")
  expect says_listed(tab, "Seán Murphy") and tab.value("Rest of the crew") == "Seán Murphy"
  add_to_crew(tab, "Seán Murphy (Cork)")
  expect not says_listed(tab, "Seán Murphy")

  finish_sample(tab)
  tab.reload()
  for is_printing in [false, true] {
    tab.set_printing(is_printing)
    expect tab.texts(css("#facts li")) == [
      "Ciarán Byrne (in charge)",
      "Lukas Petraitis",
      "Walsh, Pat",
      "Walsh, Mary",
      "Seán Murphy",
      "Seán Murphy (Cork)",
    ]
    rows = tab.bounding_boxes(css("#facts li"))
    for i in 1..rows.size { expect rows[i].y >= rows[i - 1].y + rows[i - 1].height }
  }
}

fn saved_crew(tab: BrowserTab) -> List<Text> { saved_register(tab).draft(1044).plan.job.crew }

// The ways in which a name can be put in.
type Way = enter_key | leaving | pasting

fn put_in(tab: BrowserTab, name: Str, way: Way) {
  tab.type("Rest of the crew", if way == :pasting { "" } else { name })
  if way == :pasting { tab.paste("Rest of the crew", name) }
  if way == :leaving { tab.focus("Company") } else { tab.press("enter") }
}

test "whatever is in a name, it's kept whole or is said to be listed already" with test_tabs {
  set_time_limit(120s)
  way = each(Way.all)
  tab = open_tab("/")
  names = `,;"'/&|+.:()<>\`.bytes.map(mark => "A{Char(mark)} B") + [`"Red" Hugh`, "Pat and Mary"]
  for name in names { put_in(tab, name, way) }
  expect saved_crew(tab) == ["Lukas Petraitis"] + names

  for name in ["A, B", "pat AND  mary", "Ciarán Byrne"] {
    put_in(tab, name, way)
    expect says_listed(tab, name.replace("  ", " "))
  }

  expect saved_crew(tab).size == names.size + 1
}

test "an entry is corrected in its place, and stays until then" with test_tabs {
  tab = open_tab("/")
  add_to_crew(tab, "Pat")
  tab.press("backspace")
  expect tab.value("Rest of the crew") == "Pat"
  tab.press("escape")
  expect tab.value("Rest of the crew") == ""

  tab.click("Lukas Petraitis")
  add_to_crew(tab, "pat")
  expect says_listed(tab, "pat") and saved_crew(tab) == ["Lukas Petraitis", "Pat"]
  add_to_crew(tab, "Petraitis, Lukas")
  expect saved_crew(tab) == ["Petraitis, Lukas", "Pat"]
  tab.click("Remove: Pat")
  expect saved_crew(tab) == ["Petraitis, Lukas"]
}

test "a pasted list has one person on each line, and says which is repeated" with test_tabs {
  tab = open_tab("/")
  tab.paste("Rest of the crew", "Walsh, Pat\r\nWalsh, Mary\n\nWalsh, Pat\n")
  expect saved_crew(tab) == ["Lukas Petraitis", "Walsh, Pat", "Walsh, Mary"]
  expect says_listed(tab, "Walsh, Pat")
}

test "a name that another tab added unheard is said to be listed already" with test_tabs {
  tab = open_tab("/")
  add_to_crew(tab, "Mary")
  saved = saved_text(tab)
  tab.store(:local, "register", saved.replace(`"Mary"`, `"Mary","Pat"`), is_heard: false)
  add_to_crew(tab, "Pat")
  expect says_listed(tab, "Pat") and saved_crew(tab) == ["Lukas Petraitis", "Mary", "Pat"]
}

test "a person in charge who is in the crew too is said to be listed already" with test_tabs {
  tab = open_tab("/")
  tab.type("Person in charge", "Lukas Petraitis")
  expect says_listed(tab, "Lukas Petraitis")
}

test "a pasted list is split at tabs too, and an erased name goes only on Enter" with test_tabs {
  tab = open_tab("/")
  tab.paste("Rest of the crew", "Walsh, Pat\tAoife Ryan\nTom Daly")
  names = css("#crew-list li > :first-child")
  pasted: List<Text> = ["Lukas Petraitis", "Walsh, Pat", "Aoife Ryan", "Tom Daly"]
  expect tab.texts(names) == pasted

  tab.click("Aoife Ryan")
  tab.type("Rest of the crew", "")
  expect tab.texts(names) == pasted
  tab.press("enter")
  tab.reload()
  expect tab.texts(names) == ["Lukas Petraitis", "Walsh, Pat", "Tom Daly"]
}
