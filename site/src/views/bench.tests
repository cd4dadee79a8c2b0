import test_tabs { BrowserTab, css, open_tab, role, wait }
import ./steps { handset_output, headline_color, set_gap }

with test_tabs

test "each switch mutes its own track" {
  tab = open_tab("/")
  (gear, track, left) = each(
    ("Looking away", "Light", "high beep, strong buzz"),
    ("Earplugs", "Tone", "green light, strong buzz"),
    ("Gloves", "Vibration", "green light, high beep"),
  )
  tab.click(gear)
  tab.click("Play this signal")
  wait(50ms)
  expect handset_output(tab) == left
  expect tab.texts(css("#editor .is-muted .track-name")) == [track]
}

test "the pace is shown both ways, and saved" {
  tab = open_tab("/")
  set_gap(tab, 400)
  tab.reload()
  expect tab.texts(css(".pace span")) == ["A scan every 400 ms", "2.5 a second"]
}

const slider = "Time between scans"

// The sample on a phone, with a finger on the middle of the slider, where the pace is 780.
fn touch_slider() -> BrowserTab {
  tab = open_tab("/")
  tab.resize(390, 800)
  tab.finger_down(slider, 175.0, 8.0)
  tab
}

// The label and the slider's thumb have to agree.
fn shown_pace(tab: BrowserTab) -> Text {
  expect tab.texts(css(".pace strong")) == ["{tab.value(slider)} ms"]
  tab.value(slider)
}

test "a swipe up from the slider scrolls the page, and leaves the pace" {
  tab = touch_slider()
  tab.finger_move(slider, 175.0, -200.0)
  tab.finger_up()
  expect tab.bounding_box(css("h1")).y < 0.0
  expect shown_pace(tab) == "200" and headline_color(tab) == "red" and tab.is_disabled("Undo")
}

test "a drag that's cancelled leaves the pace" {
  tab = touch_slider()
  tab.finger_move(slider, 215.0, 8.0)
  expect shown_pace(tab) == "950" and headline_color(tab) == "green"
  tab.cancel_touch()
  expect shown_pace(tab) == "200" and headline_color(tab) == "red" and tab.is_disabled("Undo")
}

test "a drag that's finished sets the pace, as one step" {
  tab = touch_slider()
  tab.finger_move(slider, 215.0, 8.0)
  tab.finger_up()
  tab.click("Undo")
  expect shown_pace(tab) == "200" and tab.is_disabled("Undo")
  tab.click("Redo")
  tab.reload()
  expect shown_pace(tab) == "950"
}

test "the keyboard brings up the note on Sound, as the mouse does" {
  tab = open_tab("/")
  tab.focus("¼×")
  if each(true, false) { tab.hover(role(:checkbox, "Sound")) } else { tab.press("tab") }
  wait(1s)
  expect tab.is_visible("Beeps through your speaker, with a low hum for each buzz")
}
