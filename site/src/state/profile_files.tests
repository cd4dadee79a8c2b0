import test_tabs { css, open_tab }
import ../views/steps { enter, set_gap, signal_names }

with test_tabs

test "a saved profile opens in another browser, and that can be undone" {
  tab = open_tab("/")
  enter(tab, "Name", "Picked")
  set_gap(tab, 330)
  tab.click("Save")
  other = open_tab("/", browser: "colleague")
  other.add_file("dock.json", "application/json", tab.downloads()[0].body)
  for _ in 0..2 {
    other.type(css("input[type=file]"), "dock.json")
    expect signal_names(other)[0] == "Picked" and other.value("Time between scans") == "330"
    other.click("Undo")
    expect signal_names(other)[0] == "Good scan"
  }
}

test "any other file changes nothing" {
  tab = open_tab("/")
  tab.add_file("notes.json", "application/json", `{"signals":[],"scans":[],"gap":200}`)
  tab.type(css("input[type=file]"), "notes.json")
  expect tab.is_visible("That file isn't a profile that this page saved.")
    and tab.is_disabled("Undo")
}

test "restoring the sample can be undone" {
  tab = open_tab("/")
  enter(tab, "Name", "Picked")
  tab.click("Restore the sample")
  expect tab.value("Name") == "Good scan"
  tab.click("Undo")
  expect tab.value("Name") == "Picked"
}
