import json
import test_tabs { BrowserTab, css, open_tab }
import ../rules/helpers { good_and_wrong }
import ../views/steps { enter, open_with, set_gap, signal_names }

with test_tabs

test "a saved profile opens in another browser, and that can be undone" {
  tab = open_tab("/")
  enter(tab, "Name", "Picked")
  set_gap(tab, 330)
  tab.click("Save")
  other = open_tab("/", browser: "colleague")
  other.add_file("dock.json", "application/json", tab.downloads()[0].body)
  for _ in 0..2 {
    other.type(css(".toolbar input[type=file]"), "dock.json")
    expect signal_names(other)[0] == "Picked" and other.value("Time between scans") == "330"
    other.click("Undo")
    expect signal_names(other)[0] == "Good scan"
  }
}

test "any other file changes nothing" {
  tab = open_tab("/")
  tab.add_file("notes.json", "application/json", `{"signals":[],"scans":[],"gap":200}`)
  tab.type(css(".toolbar input[type=file]"), "notes.json")
  expect tab.is_visible("That file isn't a profile that this page saved.")
    and tab.is_disabled("Undo")
}

test "restoring the sample can be undone" {
  tab = open_tab("/")
  enter(tab, "Name", "Picked")
  tab.click("Restore the sample")
  tab.click("Replace")
  expect tab.value("Name") == "Good scan"
  tab.click("Undo")
  expect tab.value("Name") == "Picked"
}

fn is_asking(tab: BrowserTab) -> Bool { tab.count(css("dialog")) > 0 }

fn open_file(tab: BrowserTab, contents: [u8]) {
  tab.add_file("dock.json", "application/json", contents)
  tab.type(css(".toolbar input[type=file]"), "dock.json")
}

test "an edit outlasts a press of Restore the sample and a reload" {
  tab = open_tab("/")
  enter(tab, "Name", "Picked")
  tab.click("Restore the sample")
  tab.reload()
  expect tab.value("Name") == "Picked"
}

test "the page asks before it replaces four signals, unless it's with the same four" {
  tab = open_tab("/")
  tab.click("Delete signal")
  for (answer, count) in [("Cancel", 4), ("Replace", 5)] {
    tab.click("Restore the sample")
    expect is_asking(tab)
    tab.click(answer)
    expect signal_names(tab).size == count
  }

  tab.click("Undo")
  expect signal_names(tab).size == 4
  tab.click("Save")
  open_file(tab, tab.downloads()[0].body)
  expect not is_asking(tab) and tab.is_visible("Opened dock.json.")
  open_file(tab, json.encode(good_and_wrong(0)))
  expect is_asking(tab)
}

// The sample, then three that each differ from it in just one part, and one that's nothing like it.
fn versions() -> List<Profile> {
  var made = List.filled(4, sample_profile())
  made[1].gap = 210
  made[2].remove_scan(7)
  made[3].remove_signal(5)
  made + [good_and_wrong(0)]
}

fn is_kept(tab: BrowserTab, wanted: Profile) -> Bool {
  area: test_tabs.TabStorageArea = if tab.stored(:unsent, "profile") is none {
    :local
  } else {
    :unsent
  }

  tab.stored(area, "profile") == json.encode(wanted)
}

test "whatever replaces a profile, the page asks just when work would be lost" {
  set_time_limit(120s)
  from = each(0..5)
  file = each(none, some(0), some(1), some(2), some(3), some(4))
  to = file else 0
  (present, replacement) = (versions()[from], versions()[to])
  tab = open_with(present)
  answers: List<Text> = if from == 0 or from == to { [""] } else { ["Cancel", "escape", "Replace"] }
  for answer in answers {
    expect is_kept(tab, present) and tab.is_disabled("Undo")
    if file is none {
      tab.click("Restore the sample")
    } else {
      open_file(tab, json.encode(replacement))
    }

    if answer == "escape" { tab.press(answer) } else if answer != "" { tab.click(answer) }
    expect not is_asking(tab)
  }

  expect is_kept(tab, replacement)
  if from != to { tab.click("Undo") }
  expect is_kept(tab, present) and tab.is_disabled("Undo")
}

test "a bad file is refused without a question, though there's work to lose" {
  tab = open_with(good_and_wrong(0))
  open_file(tab, "Buy more labels")
  expect tab.is_visible("That file isn't a profile that this page saved.")
  expect not is_asking(tab) and is_kept(tab, good_and_wrong(0))
}

test "while the page asks, no shortcut works, and Enter cancels" {
  tab = open_tab("/")
  for button in ["Delete signal", "Restore the sample"] { tab.click(button) }
  for key in ["ctrl+z", "enter"] { tab.press(key) }
  expect not is_asking(tab) and signal_names(tab).size == 4
}

test "agreeing doesn't erase what another tab did while the question was open" {
  tab = open_tab("/")
  for button in ["Delete signal", "Restore the sample"] { tab.click(button) }
  tab.store(:unsent, "profile", json.encode(good_and_wrong(0)), is_heard: each(true, false))
  tab.click("Replace")
  expect tab.is_visible("Another tab had changed the profile, so that wasn't done.")
  expect is_kept(tab, good_and_wrong(0))
}

test "a tab that still shows the sample doesn't open a file over another's work" {
  tab = open_tab("/")
  tab.store(:unsent, "profile", json.encode(good_and_wrong(0)), is_heard: false)
  open_file(tab, json.encode(good_and_wrong(150)))
  expect is_kept(tab, good_and_wrong(0))
}
