import test_tabs { BrowserTab, css, open_tab }
import ../views/steps { choose, enter, x_of }

with test_tabs

fn point(tab: BrowserTab, ms: F64) { tab.point_at(css("#lane-vibration"), x_of(tab, ms), 23.0) }

fn hold(tab: BrowserTab, from: F64, to: F64) {
  point(tab, from)
  tab.pointer_down()
  point(tab, (from + to) / 2.0)
  point(tab, to)
}

test "a stroke draws a pulse, as one step" {
  tab = open_tab("/")
  hold(tab, 402.0, 248.0)
  tab.pointer_up()
  expect tab.is_visible("strong buzz, 250 to 400 ms")
  expect tab.value("Lasts") == "150" and tab.value("Length") == "400"
  tab.click("Undo")
  expect tab.value("Length") == "150" and tab.is_disabled("Undo")
}

test "a pulse is moved by its middle, and stretched by its ends" {
  tab = open_tab("/")
  choose(tab, "Wrong item")
  drags = [(300.0, 20.0, "100 to 280"), (278.0, 498.0, "100 to 500"), (102.0, 152.0, "150 to 500")]
  for (from, to, times) in drags {
    hold(tab, from, to)
    tab.pointer_up()
    expect tab.is_visible("strong buzz, {times} ms")
  }
}

test "a click, or a drag that comes back, changes nothing" {
  tab = open_tab("/")
  hold(tab, 300.0, 300.0)
  tab.pointer_up()
  hold(tab, 50.0, 500.0)
  point(tab, 50.0)
  tab.pointer_up()
  expect tab.value("Length") == "150" and tab.is_disabled("Undo")
}

test "Escape gives up a drag" {
  tab = open_tab("/")
  hold(tab, each(50.0, 200.0), 300.0)
  expect tab.value("Length") != "150"
  tab.press("escape")
  point(tab, 400.0)
  tab.pointer_up()
  expect tab.value("Length") == "150" and tab.is_disabled("Undo")
}

test "a touch that's interrupted changes nothing" {
  tab = open_tab("/")
  tab.finger_down(css("#lane-vibration"), x_of(tab, 50.0), 23.0)
  tab.finger_move(css("#lane-vibration"), x_of(tab, 250.0), 23.0)
  expect tab.is_visible("strong buzz, 200 to 300 ms")
  tab.cancel_touch()
  expect tab.is_visible("strong buzz, 0 to 100 ms") and tab.is_disabled("Undo")
}

test "a change in another tab ends a drag, and is kept" {
  (tab, other) = (open_tab("/"), open_tab("/"))
  hold(tab, 50.0, 300.0)
  enter(other, "Name", "Picked")
  point(tab, 400.0)
  tab.pointer_up()
  expect tab.value("Name") == "Picked" and tab.is_visible("strong buzz, 0 to 100 ms")
}

test "a press under a high beep moves it, and doesn't draw over it" {
  tab = open_tab("/")
  tab.point_at(css("#lane-tone"), x_of(tab, 40.0), 40.0)
  tab.pointer_down()
  tab.point_at(css("#lane-tone"), x_of(tab, 90.0), 40.0)
  tab.pointer_up()
  expect tab.is_visible("high beep, 50 to 130 ms")
}

test "the keys work on a pulse that has just been drawn, but not while it's held" {
  tab = open_tab("/")
  hold(tab, 200.0, 300.0)
  tab.press("delete")
  tab.pointer_up()
  tab.press("right")
  expect tab.is_visible("strong buzz, 210 to 310 ms")
}

test "a stroke is kept when a second finger brushes another lane" {
  tab = open_tab("/")
  tab.finger_down(css("#lane-vibration"), x_of(tab, 200.0), 23.0)
  tab.finger_move(css("#lane-vibration"), x_of(tab, 300.0), 23.0)
  tab.finger_down(css("#lane-light"), x_of(tab, 500.0), 23.0, finger: 2)
  tab.finger_up(finger: 2)
  tab.finger_up()
  expect tab.is_visible("strong buzz, 200 to 300 ms")
}

// Everything that can be dragged to make a draft.
type Slide = draw_light | move_buzz | speed_up

// Leaves the finger down, and returns a text that shows what it has done.
fn slide(tab: BrowserTab, wanted: Slide, finger: Int) -> Text {
  (target, from, to, y, shown) = match wanted {
    :draw_light => (css("#lane-light"), 200.0, 300.0, 23.0, "green light, 200 to 300 ms")
    :move_buzz => (css("#lane-vibration"), 50.0, 450.0, 23.0, "strong buzz, 400 to 500 ms")
    :speed_up => (css(".pace input"), 90.0, 0.0, 4.0, "A scan every 50 ms")
  }

  width = tab.bounding_box(target).width
  tab.finger_down(target, width * from / 700.0, y, finger: finger)
  tab.finger_move(target, width * to / 700.0, y, finger: finger)
  shown
}

test "whatever two fingers are shown to have done is saved, whichever lifts first" {
  set_time_limit(120s)
  (first, second) = (Slide.all[each(0..3)], Slide.all[each(0..3)])
  if first == second { return }
  tab = open_tab("/")
  var shown: List<Text> = [slide(tab, first, 1)]
  expect tab.is_visible(shown[0])
  shown.push(slide(tab, second, 2))
  for finger in each([1, 2], [2, 1]) { tab.finger_up(finger: finger) }
  tab.reload()
  for text in shown { expect tab.is_visible(text) }
}

test "a cancelled touch leaves the pace, whatever another finger does" {
  set_time_limit(120s)
  tab = open_tab("/")
  if each(false, true) { tab.focus("Time between scans") }
  other = each(Slide.draw_light, Slide.move_buzz)
  for index, wanted in each([other, :speed_up], [:speed_up, other]) {
    expect tab.is_visible(slide(tab, wanted, index + 1))
  }

  tab.cancel_touch()
  expect tab.value("Time between scans") == "200"
  tab.reload()
  expect tab.value("Time between scans") == "200"
}
