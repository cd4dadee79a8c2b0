import json
import test_tabs { BrowserTab, css, open_tab }
import ../views/steps { enter, headline_color, set_gap }

with test_tabs

test "the pace is shown both ways, and saved" {
  tab = open_tab("/")
  set_gap(tab, 400)
  tab.reload()
  expect tab.texts(css(".pace span")) == ["A scan every 400 ms", "2.5 a second"]
}

const slider = "Time between scans"

// The sample on a phone, with a finger on the middle of the slider, where the pace is 780.
fn touch_slider() -> BrowserTab {
  tab = open_tab("/")
  tab.resize(390, 800)
  tab.finger_down(slider, 175.0, 8.0)
  tab
}

// The label and the slider's thumb have to agree.
fn shown_pace(tab: BrowserTab) -> Text {
  expect tab.texts(css(".pace strong")) == ["{tab.value(slider)} ms"]
  tab.value(slider)
}

test "a swipe up from the slider scrolls the page, and leaves the pace" {
  tab = touch_slider()
  tab.finger_move(slider, 175.0, -200.0)
  tab.finger_up()
  expect tab.bounding_box(css("h1")).y < 0.0
  expect shown_pace(tab) == "200" and headline_color(tab) == "red" and tab.is_disabled("Undo")
}

test "a drag that's cancelled leaves the pace" {
  tab = touch_slider()
  tab.finger_move(slider, 215.0, 8.0)
  expect shown_pace(tab) == "950" and headline_color(tab) == "green"
  tab.cancel_touch()
  expect shown_pace(tab) == "200" and headline_color(tab) == "red" and tab.is_disabled("Undo")
}

test "a drag that's finished sets the pace, as one step" {
  tab = touch_slider()
  tab.finger_move(slider, 215.0, 8.0)
  tab.finger_up()
  tab.click("Undo")
  expect shown_pace(tab) == "200" and tab.is_disabled("Undo")
  tab.click("Redo")
  tab.reload()
  expect shown_pace(tab) == "950"
}

fn expect_kept(tab: BrowserTab, pace: Int) {
  stored = tab.stored(:unsent, "profile").map(text => json.decode<Profile>(text).gap)
  expect shown_pace(tab) == "{pace}" and (stored else 200) == pace
}

test "however a touch goes, the pace that's shown is kept, and only a finished one changes it" {
  set_time_limit(120s)

  // The points that the finger goes to, and the pace if it then lifts.
  paths: List<(List<(F64, F64)>, Int)> = [
    ([], 780),
    ([(215.0, 8.0)], 950),
    ([(215.0, 8.0), (215.0, -100.0)], 950),
    ([(43.0, 8.0)], 200),
    ([(175.0, -100.0)], 200),
    ([(175.0, -100.0), (300.0, -100.0)], 200),
    // This one both scrolls the page and moves the thumb.
    ([(335.0, -152.0)], 200),
  ]
  (points, lifted) = paths[each(0..7)]
  is_cancelled = each(false, true)
  tab = touch_slider()
  for (x, y) in points { tab.finger_move(slider, x, y) }
  if is_cancelled { tab.cancel_touch() } else { tab.finger_up() }
  pace = if is_cancelled { 200 } else { lifted }
  expect_kept(tab, pace)
  expect tab.is_disabled("Undo") == (pace == 200)

  // The keys, a tap and Undo all still work.
  tab.press_in(slider, "right")
  expect_kept(tab, pace + 10)
  tab.tap(slider)
  expect_kept(tab, 780)
  tab.click("Undo")
  expect_kept(tab, pace + 10)
}

test "a mouse that's released beyond the slider sets the pace, as one step" {
  tab = open_tab("/")
  tab.resize(1400, 900)
  tab.hover(slider)
  tab.pointer_down()
  tab.point_at(css("#editor"), 100.0, 10.0)
  tab.pointer_up()
  expect_kept(tab, 1500)
  tab.click("Undo")
  expect shown_pace(tab) == "200" and tab.is_disabled("Undo")
  tab.click("Redo")
  tab.reload()
  expect_kept(tab, 1500)
}

test "a change in another tab drops the pace that a finger is trying, and is kept" {
  other = open_tab("/")
  tab = touch_slider()
  tab.finger_move(slider, 215.0, 8.0)
  expect shown_pace(tab) == "950"
  enter(other, "Name", "Picked")
  expect tab.texts(css(".pace strong")) == ["200 ms"]
  tab.finger_up()
  expect_kept(tab, 200)
  expect tab.value("Name") == "Picked"
}
