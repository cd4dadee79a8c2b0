import json
import test_tabs { BrowserTab, css, open_tab }
import ../rules/helpers { good_and_wrong }
import ../views/steps { enter, set_gap, signal_names }

with test_tabs

test "a saved profile opens in another browser, and that can be undone" {
  tab = open_tab("/")
  enter(tab, "Name", "Picked")
  set_gap(tab, 330)
  tab.click("Save")
  other = open_tab("/", browser: "colleague")
  other.add_file("dock.json", "application/json", tab.downloads()[0].body)
  for _ in 0..2 {
    other.type(css("input[type=file]"), "dock.json")
    expect signal_names(other)[0] == "Picked" and other.value("Time between scans") == "330"
    other.click("Undo")
    expect signal_names(other)[0] == "Good scan"
  }
}

test "any other file changes nothing" {
  tab = open_tab("/")
  tab.add_file("notes.json", "application/json", `{"signals":[],"scans":[],"gap":200}`)
  tab.type(css("input[type=file]"), "notes.json")
  expect tab.is_visible("That file isn't a profile that this page saved.")
    and tab.is_disabled("Undo")
}

test "restoring the sample can be undone" {
  tab = open_tab("/")
  enter(tab, "Name", "Picked")
  tab.click("Restore the sample")
  expect tab.value("Name") == "Good scan"
  tab.click("Undo")
  expect tab.value("Name") == "Picked"
}

fn is_asking(tab: BrowserTab) -> Bool { tab.count(css("dialog")) > 0 }

fn open_file(tab: BrowserTab, contents: [u8]) {
  tab.add_file("dock.json", "application/json", contents)
  tab.type(css("input[type=file]"), "dock.json")
}

test "an edit outlasts a press of Restore the sample and a reload" {
  tab = open_tab("/")
  enter(tab, "Name", "Picked")
  tab.click("Restore the sample")
  tab.reload()
  expect tab.value("Name") == "Picked"
}

test "the page asks before it replaces four signals, unless it's with the same four" {
  tab = open_tab("/")
  tab.click("Delete signal")
  for (answer, count) in [("Cancel", 4), ("Replace", 5)] {
    tab.click("Restore the sample")
    expect is_asking(tab)
    tab.click(answer)
    expect signal_names(tab).size == count
  }

  tab.click("Undo")
  expect signal_names(tab).size == 4
  tab.click("Save")
  open_file(tab, tab.downloads()[0].body)
  expect not is_asking(tab) and tab.is_visible("Opened dock.json.")
  open_file(tab, json.encode(good_and_wrong(0)))
  expect is_asking(tab)
}
