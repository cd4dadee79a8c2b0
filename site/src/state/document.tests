// What each control does to the saved profile, and what it leaves alone. Each case gives the one
// piece of the saved text that should change.
import json
import test_tabs { BrowserTab, css, open_blank_tab, open_tab, role }
import ../views/steps { choose, enter, set_gap, signal_names }

with test_tabs

type Edit =
  | rename
  | prioritize
  | lengthen
  | add_pulse
  | recolor
  | shorten_pulse
  | delete_pulse
  | slow_down
  | add_scan
  | remove_scan

// Makes an edit while "Wrong item" is chosen, and returns the old and the new piece of text.
fn make_edit(tab: BrowserTab, wanted: Edit) -> (Text, Text) {
  match wanted {
    :rename => {
      enter(tab, "Name", "Wrong bin")
      ("Wrong item", "Wrong bin")
    }
    :prioritize => {
      tab.type("Priority", "Critical")
      (`"priority":"high"`, `"priority":"critical"`)
    }
    :lengthen => {
      enter(tab, "Length", "437")
      (`"length":400`, `"length":437`)
    }
    :add_pulse => {
      choose(tab, "Low battery")
      tab.click("Add a tone pulse")
      (`"end":550}]`, `"end":550},{"cue":"low","start":100,"end":180}]`)
    }
    :recolor => {
      tab.focus("red light, 0 to 400 ms")
      tab.click(css("button", text: "amber"))
      (`"red"`, `"amber"`)
    }
    :shorten_pulse => {
      tab.focus("low beep, 220 to 380 ms")
      enter(tab, "Lasts", "7")
      (`"end":380`, `"end":227`)
    }
    :delete_pulse => {
      tab.focus("low beep, 0 to 160 ms")
      tab.click("Delete pulse")
      (`{"cue":"low","start":0,"end":160},`, "")
    }
    :slow_down => {
      set_gap(tab, 330)
      (`"gap":200`, `"gap":330`)
    }
    :add_scan => {
      tab.click("Add a scan")
      tab.click(role(:menuitem, "Low battery"))
      (`],"gap"`, `,{"id":8,"signal_id":5}],"gap"`)
    }
    :remove_scan => {
      tab.click("Remove scan 2")
      (`{"id":2,"signal_id":3},`, "")
    }
  }
}

fn saved_text(tab: BrowserTab) -> Text? { tab.stored(:unsent, "profile") }

test "each control saves just its own change, and Undo and Redo retrace them all" {
  tab = open_tab("/")
  var versions: List<Text> = [json.encode(sample_profile())]
  for step, wanted in Edit.all {
    tab.click(css("#editor [role=tab]:nth-of-type(2)"))
    (from, to) = make_edit(tab, wanted)
    expect versions[step].split_text(from).list().size == 2
    versions.push(versions[step].replace(from, to))
    expect saved_text(tab) == versions.last()
  }

  for version in versions.reversed()[1..] {
    tab.click("Undo")
    expect saved_text(tab) == version
  }

  expect tab.is_disabled("Undo")
  for version in versions[1..] {
    tab.click("Redo")
    expect saved_text(tab) == version
  }
}

// Another tab renames a signal, and this one isn't told.
fn miss_a_save(tab: BrowserTab) {
  newest = saved_text(tab) else json.encode(sample_profile())
  tab.store(:unsent, "profile", newest.replace("Good scan", "Picked"), is_heard: false)
}

test "a tab that has missed another's save doesn't erase it" {
  tab = open_tab("/")
  miss_a_save(tab)
  tab.click("Remove scan 2")
  tab.reload()
  expect tab.value("Name") == "Picked"
}

fn expect_caught_up(tab: BrowserTab, newest: Text?) {
  expect saved_text(tab) == newest and signal_names(tab)[0] == "Picked"
  expect tab.is_visible("Another tab had changed the profile, so that wasn't done.")
  expect tab.is_disabled("Undo") and tab.is_disabled("Redo")
}

test "in a tab that's behind, any edit catches up and says so, and works the second time" {
  set_time_limit(120s)
  wanted = Edit.all[each(0..Edit.all.size)]
  tab = open_tab("/")
  choose(tab, "Wrong item")
  miss_a_save(tab)
  newest = saved_text(tab)
  _ = make_edit(tab, wanted)
  expect_caught_up(tab, newest)
  (from, to) = make_edit(tab, wanted)
  expect saved_text(tab) == newest?.replace(from, to)
}

test "in a tab that's behind, nothing puts back a whole profile" {
  tab = open_tab("/")
  for button in ["Remove scan 7", "Add a signal", "Undo"] { tab.click(button) }
  miss_a_save(tab)
  newest = saved_text(tab)
  tab.click(each("Undo", "Redo", "Restore the sample"))
  expect_caught_up(tab, newest)
  expect not tab.has_text(css("body"), "Restored the sample")
}

test "edits that the browser has no room for still add up, and can go to a file" {
  tab = open_tab("/")
  if each(true, false) { tab.click("Remove scan 7") }
  tab.set_storage_full(true)
  enter(tab, "Name", "Picked and packed")
  enter(tab, "Length", "1234")
  expect tab.has_text(role(:alert), "couldn't be saved")
  tab.click("Save")
  first = json.decode<Profile>(tab.downloads()[0].text()).signals[0]
  expect first.name == "Picked and packed" and first.length == 1234
}

// A test can't kill the browser, so this looks in the one area that Stet keeps through a crash.
test "an edit is stored where it outlasts a crash" {
  tab = open_tab("/")
  enter(tab, "Name", "Picked")
  expect tab.stored(:unsent, "profile")
    == json.encode(sample_profile()).replace("Good scan", "Picked")
}

test "a profile that an earlier release stored is carried over" {
  tab = open_blank_tab()
  tab.store(:local, "profile", json.encode(sample_profile()).replace("Good scan", "Picked"))
  tab.visit("/")
  enter(tab, "Length", "160")
  tab.reload()
  expect tab.value("Name") == "Picked" and tab.value("Length") == "160"
  tab.click("Restore the sample")
  tab.click("Replace")
  tab.reload()
  expect tab.value("Name") == "Good scan"
}
