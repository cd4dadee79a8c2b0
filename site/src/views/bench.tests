import test_tabs { css, open_tab, role, wait }
import ./steps { handset_output }

with test_tabs

test "each switch mutes its own track" {
  tab = open_tab("/")
  (gear, track, left) = each(
    ("Looking away", "Light", "high beep, strong buzz"),
    ("Earplugs", "Tone", "green light, strong buzz"),
    ("Gloves", "Vibration", "green light, high beep"),
  )
  tab.click(gear)
  tab.click("Play this signal")
  wait(50ms)
  expect handset_output(tab) == left
  expect tab.texts(css("#editor .is-muted .track-name")) == [track]
}

test "the keyboard brings up the note on Sound, as the mouse does" {
  tab = open_tab("/")
  tab.focus("¼×")
  if each(true, false) { tab.hover(role(:checkbox, "Sound")) } else { tab.press("tab") }
  wait(1s)
  expect tab.is_visible("Beeps through your speaker, with a low hum for each buzz")
}
