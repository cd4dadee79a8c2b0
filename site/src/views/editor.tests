import test_tabs { BrowserTab, css, open_tab, role, wait }
import ./steps { choose, enter, signal_names }

with test_tabs

test "a new signal's name, priority and length outlast a reload" {
  tab = open_tab("/")
  tab.click("Add a signal")
  enter(tab, "Name", " Wrong bin ")
  tab.type("Priority", "Critical")
  enter(tab, "Length", "750")
  tab.reload()
  choose(tab, "Wrong bin")
  expect tab.value("Priority") == "critical" and tab.value("Length") == "750"
}

test "an entry that breaks a rule is explained, and put back" {
  tab = open_tab("/")
  (field, typed, reason) = each(
    ("Name", "Wrong item", "Another signal has that name."),
    ("Name", "  ", "A name needs 1 to 24 characters."),
    ("Length", "149", "A signal can't end before its last pulse does."),
    ("Length", "3001", "A signal lasts from 1 to 3000 ms."),
  )
  enter(tab, field, typed)
  expect tab.is_visible(reason) and tab.is_disabled("Undo")
  expect tab.value("Name") == "Good scan" and tab.value("Length") == "150"
}

test "a name that's left half typed goes to the signal that it was typed for" {
  tab = open_tab("/")
  tab.type("Name", "Picked")
  choose(tab, "Wrong item")
  expect signal_names(tab)[..2] == ["Picked", "Wrong item"] and tab.value("Name") == "Wrong item"
}

// The release is at the same point of the window as the press, whatever has moved.
fn press_slowly(tab: BrowserTab, target: Str) {
  tab.hover(target)
  tab.pointer_down()
  wait(100ms)
  tab.pointer_up()
}

test "so it does when the new name moves the tab that's pressed" {
  set_time_limit(120s)
  tab = open_tab("/")
  tab.resize(1400, 900)
  name = each("OK", "Good scan, item accepted")
  tab.type("Name", name)
  wanted = css("#editor [role=tab]", text: "Wrong item")
  if each(true, false) { press_slowly(tab, wanted) } else { tab.tap(wanted) }
  expect signal_names(tab)[..2] == [name, "Wrong item"] and tab.value("Name") == "Wrong item"
  expect tab.is_focused(wanted)
}

test "duplicating and deleting can be undone and redone" {
  tab = open_tab("/")
  tab.click("Duplicate signal")
  expect tab.value("Name") == "Good scan 2"
  choose(tab, "Low battery")
  tab.click("Delete signal")
  expect signal_names(tab)[4..] == ["Good scan 2"]
  tab.click("Undo")
  tab.click("Undo")
  expect signal_names(tab)[4..] == ["Low battery"]
  tab.click("Redo")
  expect signal_names(tab)[4..] == ["Low battery", "Good scan 2"]
}

test "two tabs keep each other's changes, and neither can undo the other's" {
  (one, two) = (open_tab("/"), open_tab("/"))
  enter(one, "Name", "Picked")
  enter(two, "Length", "900")
  expect one.value("Length") == "900" and two.value("Name") == "Picked"
  expect one.is_disabled("Undo") and two.is_enabled("Undo")
}

test "a damaged save is announced" {
  tab = open_tab("/")
  tab.store(each(:unsent, :local), "profile", `{"signals":[]}`)
  tab.reload()
  expect tab.has_text(role(:alert), "couldn't be read") and signal_names(tab).size == 5
}

test "a name that looks like another's is turned down" {
  tab = open_tab("/")
  enter(tab, "Name", "Wrong  item")
  expect tab.is_visible("Another signal has that name.") and tab.value("Name") == "Good scan"
}

type Press = entered_first | click | tap

// On a phone, each of these entries moves much of the page: the first by wrapping the tabs, and the
// second by changing the headline and the order of the pairs.
test "whichever button ends an entry, the result is as if Enter had been pressed first" {
  set_time_limit(120s)
  (field, typed) = each(("Name", "Good scan, item accepted"), ("Lasts", "30"))
  button = each(
    css("#editor [role=tab]", text: "Order complete"),
    css(".condition", showing: "Ear alone"),
    css("[aria-label='Duplicate signal']"),
    css("#pulse-1"),
    css("#pulse-fields button", text: "soft"),
    css("[aria-label='Remove scan 2']"),
    css(".pair-name", text: "Wrong item / Low battery"),
  )
  var results = List<Text>()
  for press in Press.all {
    tab = open_tab("/", browser: press.name)
    tab.resize(390, 800)
    tab.focus("strong buzz, 0 to 100 ms")
    tab.type(field, typed)
    if press == :entered_first { tab.press("enter") }
    if press == :tap { tab.tap(button) } else { press_slowly(tab, button) }
    wait(50ms)
    results.push(tab.screen())
  }

  expect results[1] == results[0] and results[2] == results[0]
}

test "a click on a tab chooses it, though the name that it enters is turned down" {
  tab = open_tab("/")
  tab.resize(1400, 900)
  before = signal_names(tab)
  tab.type("Name", "wrong item")
  choose(tab, "Low battery")
  expect tab.is_visible("Another signal has that name.") and tab.value("Name") == "Low battery"
  expect signal_names(tab) == before and tab.is_disabled("Undo")
}

test "a click on Export shows the length that it enters" {
  tab = open_tab("/")
  tab.resize(1400, 900)
  tab.type("Length", "160")
  tab.click("Export")
  expect tab.texts(css(".sum"))
    == ["150 on + 10 off = 160 ms", "80 on + 80 off = 160 ms", "100 on + 60 off = 160 ms"]
}

test "a tap on the pace slider leaves an entry open, and each is a step of its own" {
  slider = "Time between scans"
  tab = open_tab("/")
  tab.resize(390, 800)
  tab.type("Name", "Mine")
  tab.tap(slider)
  expect tab.value(slider) == "780" and tab.value("Name") == "Mine"
  expect signal_names(tab)[0] == "Good scan"
  tab.tap(css("#editor [role=tab]", text: "Wrong item"))
  expect tab.value("Name") == "Wrong item" and signal_names(tab)[0] == "Mine"
  tab.click("Undo")
  expect signal_names(tab)[0] == "Good scan" and tab.value(slider) == "780"
  tab.click("Undo")
  expect tab.value(slider) == "200"
}
