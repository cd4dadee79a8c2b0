import test_tabs { css, open_tab, wait }
import ../views/steps { choose, handset_output, signal_names }

with test_tabs

test "each shortcut does what the help says" {
  tab = open_tab("/")
  choose(tab, "Wrong item")
  tab.press("p")
  wait(50ms)
  expect handset_output(tab) == "red light, low beep, strong buzz"
  tab.press("b")
  expect tab.is_visible("Stop")
  for (key, gear) in [("l", "Looking away"), ("e", "Earplugs"), ("g", "Gloves")] {
    tab.press(key)
    expect tab.is_checked(gear)
  }

  tab.click("Delete signal")
  tab.press("ctrl+z")
  expect signal_names(tab).size == 5
  tab.press("ctrl+shift+z")
  expect signal_names(tab).size == 4
  tab.press("?")
  expect tab.is_visible("How pairs are judged")
}

test "typing a name sets off no shortcuts" {
  tab = open_tab("/")
  tab.type("Name", "big pallet?")
  expect tab.value("Name") == "big pallet?" and tab.count(css(".is-muted, dialog")) == 0
}
