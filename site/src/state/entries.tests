import test_tabs { BrowserTab, becomes_true, css, open_tab, wait }
import ../rules/helpers { good_and_wrong }
import ../views/steps {
  choose, droppable, enter, log_color, open_with_log, open_with, signal_names, x_of,
}

with test_tabs

test "a name that's left half typed goes to the signal that it was typed for" {
  tab = open_tab("/")
  tab.type("Name", "Picked")
  choose(tab, "Wrong item")
  expect signal_names(tab)[..2] == ["Picked", "Wrong item"] and tab.value("Name") == "Wrong item"
}

// The release is at the same point of the window as the press, whatever has moved.
fn press_slowly(tab: BrowserTab, target: Str) {
  tab.hover(target)
  tab.pointer_down()
  wait(100ms)
  tab.pointer_up()
}

test "a click or a tap chooses its tab, though the name that it enters moves that tab" {
  set_time_limit(120s)
  tab = open_tab("/")
  tab.resize(1400, 900)
  name = each("OK", "Good scan, item accepted")
  tab.type("Name", name)
  wanted = css("#editor [role=tab]", text: "Wrong item")
  if each(true, false) { press_slowly(tab, wanted) } else { tab.tap(wanted) }
  expect signal_names(tab)[..2] == [name, "Wrong item"] and tab.value("Name") == "Wrong item"
  expect tab.is_focused(wanted)
}

test "a time that's left half typed goes to the pulse that it was typed for" {
  tab = open_tab("/")
  tab.click("high beep, 0 to 80 ms")
  tab.type("Lasts", "60")
  tab.click("strong buzz, 0 to 100 ms")
  expect tab.is_visible("high beep, 0 to 60 ms") and tab.value("Lasts") == "100"
}

type Press = entered_first | click | tap

// On a phone, each of these entries moves much of the page: the first by wrapping the tabs, and the
// second by changing the headline and the order of the pairs.
test "whichever button ends an entry, the result is as if Enter had been pressed first" {
  set_time_limit(120s)
  (field, typed) = each(("Name", "Good scan, item accepted"), ("Lasts", "30"))
  button = each(
    css("#editor [role=tab]", text: "Order complete"),
    css(".tile", showing: "Ear alone"),
    css("[aria-label='Duplicate signal']"),
    css("#pulse-1"),
    css("#pulse-fields button", text: "soft"),
    css("[aria-label='Remove scan 2']"),
    css(".pair-name", text: "Wrong item / Low battery"),
  )
  var results = List<Text>()
  for press in Press.all {
    tab = open_tab("/", browser: press.name)
    tab.resize(390, 800)
    tab.focus("strong buzz, 0 to 100 ms")
    tab.type(field, typed)
    if press == :entered_first { tab.press("enter") }
    if press == :tap { tab.tap(button) } else { press_slowly(tab, button) }
    wait(50ms)
    results.push(tab.screen())
  }

  expect results[1] == results[0] and results[2] == results[0]
}

test "a click on a tab chooses it, though the name that it enters is turned down" {
  tab = open_tab("/")
  tab.resize(1400, 900)
  before = signal_names(tab)
  tab.type("Name", "wrong item")
  choose(tab, "Low battery")
  expect tab.is_visible("Another signal has that name.") and tab.value("Name") == "Low battery"
  expect signal_names(tab) == before and tab.is_disabled("Undo")
}

test "a click on Export shows the length that it enters" {
  tab = open_tab("/")
  tab.resize(1400, 900)
  tab.type("Length", "160")
  tab.click("Export")
  expect tab.texts(css(".sum"))
    == ["150 on + 10 off = 160 ms", "80 on + 80 off = 160 ms", "100 on + 60 off = 160 ms"]
}

test "a tap on the pace slider leaves an entry open, and each is a step of its own" {
  slider = "Time between scans"
  tab = open_tab("/")
  tab.resize(390, 800)
  tab.type("Name", "Mine")
  tab.tap(slider)
  expect tab.value(slider) == "780" and tab.value("Name") == "Mine"
  expect signal_names(tab)[0] == "Good scan"
  tab.tap(css("#editor [role=tab]", text: "Wrong item"))
  expect tab.value("Name") == "Wrong item" and signal_names(tab)[0] == "Mine"
  tab.click("Undo")
  expect signal_names(tab)[0] == "Good scan" and tab.value(slider) == "780"
  tab.click("Undo")
  expect tab.value(slider) == "200"
}

test "a time that's just been typed is kept when a finger taps another pulse" {
  tab = open_tab("/")
  tab.tap("high beep, 0 to 80 ms")
  tab.type("Lasts", "60")
  tab.tap("strong buzz, 0 to 100 ms")
  expect tab.is_visible("high beep, 0 to 60 ms") and tab.value("Lasts") == "100"
}

type Touch = tap_pulse | tap_lane | tap_tab | move_pulse | draw_pulse

fn touch(tab: BrowserTab, wanted: Touch) {
  lane = css("#lane-vibration")
  match wanted {
    :tap_pulse => tab.tap("strong buzz, 0 to 100 ms")
    :tap_lane => tab.tap(lane)
    :tap_tab => tab.tap(css("#editor [role=tab]", text: "Wrong item"))
    :move_pulse | :draw_pulse => {
      tab.finger_down(lane, x_of(tab, if wanted == :move_pulse { 50.0 } else { 200.0 }), 23.0)
      tab.finger_move(lane, x_of(tab, 350.0), 23.0)
      tab.finger_up()
    }
  }
}

test "whatever is touched after typing, the result is as if Enter had been pressed first" {
  set_time_limit(120s)
  (field, typed) = each(("Name", "Picked"), ("Length", "500"), ("Starts at", "20"), ("Lasts", "60"))
  wanted = Touch.all[each(0..Touch.all.size)]
  var results = List<Text>()
  for presses_enter in [true, false] {
    tab = open_tab("/", browser: "{presses_enter}")
    tab.tap("high beep, 0 to 80 ms")
    tab.type(field, typed)
    if presses_enter { tab.press("enter") }
    touch(tab, wanted)
    tab.click("Save")
    results.push(tab.downloads()[0].text())
  }

  expect results[1] == results[0]
}

test "a click isn't lost when the entry that it ends makes the list appear above it" {
  tab = open_with(good_and_wrong(150))
  tab.type("Priority", "Critical")
  tab.type("Length", "201")
  tab.point_at("Duplicate signal", 10.0, 10.0)
  tab.pointer_down()
  wait(150ms)
  tab.pointer_up()
  expect tab.value("Name") == "Good scan 2"
  wait(50ms)
  expect droppable(tab) == ["Wrong item, held off by Good scan"]
}

test "the editor holds still during a press, whether the list comes or goes" {
  set_time_limit(120s)
  tab = open_with(good_and_wrong(150))
  tab.resize(each(375, 1280), 2000)
  tab.type("Priority", "Critical")
  (from, to) = each((150, 201), (201, 150))
  enter(tab, "Length", "{from}")
  tab.type("Length", "{to}")
  top = tab.bounding_box(css("#editor")).y
  tab.point_at(css(each("#editor h2", "#lane-tone")), 5.0, 5.0)
  tab.pointer_down()
  wait(150ms)
  expect tab.bounding_box(css("#editor")).y == top
  tab.pointer_up()
  wait(50ms)
  expect droppable(tab).is_empty() == (to == 150)
  expect (tab.bounding_box(css("#editor")).y - top) * F64(to - from) > 0.0
}

test "a tap isn't lost when the entry that it ends makes the list appear above it" {
  tab = open_with(good_and_wrong(150))
  tab.type("Priority", "Critical")
  tab.type("Length", "201")
  tab.tap("Duplicate signal")
  expect tab.value("Name") == "Good scan 2" and tab.value("Length") == "201"
  expect becomes_true(10s, () => droppable(tab) == ["Wrong item, held off by Good scan"])
}

test "the editor holds still during a press that makes the line longer" {
  tab = open_with_log([(0, "Good scan"), (1000, "Pick"), (1000, "Pick"), (5000, "E17")])
  tab.resize(375, 2000)
  choose(tab, "Wrong item")
  tab.type("Name", "Pick")
  top = tab.bounding_box(css("#editor")).y
  tab.point_at(css("#editor h2"), 5.0, 5.0)
  tab.pointer_down()
  wait(150ms)
  expect tab.bounding_box(css("#editor")).y == top
  tab.pointer_up()
  wait(50ms)
  expect log_color(tab) == "red" and tab.bounding_box(css("#editor")).y > top
}
