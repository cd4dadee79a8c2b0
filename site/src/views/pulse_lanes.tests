import test_tabs { css, open_tab, role }
import ../rules/helpers { Sketch, sketched_profile }
import ../rules/pulse { Cue }
import ./steps { choose, drawn_times, enter, open_with, tab_to }

with test_tabs

test "each tab shows its own signal's pulses" {
  tab = open_tab("/")
  expect tab.count(css("#editor .pulse")) == 3 and tab.is_visible("high beep, 0 to 80 ms")
  choose(tab, "Wrong item")
  expect tab.count(css("#editor .pulse")) == 5 and tab.count(css("#lane-vibration .pulse")) == 2
}

test "pulses and the next scan are drawn to scale" {
  tab = open_tab("/")
  choose(tab, "Wrong item")
  lane = tab.bounding_box(css("#lane-vibration"))
  buzz = tab.bounding_box("strong buzz, 220 to 400 ms")
  cut = tab.bounding_box(css("#editor .next-scan"))
  tick = tab.bounding_box(css("#editor .tick", text: "300"))
  edges = [buzz.x, buzz.x + buzz.width, cut.x, tick.x + tick.width / 2.0]
  expect edges.map(x => ((x - lane.x) / lane.width * 700.0).round()) == [220.0, 400.0, 200.0, 300.0]
  expect drawn_times(tab, "#editor", ".after-end") == [(400, 700)]
}

test "a pulse is added, and given a cue and exact times" {
  tab = open_tab("/")
  tab.click("Add a vibration pulse")
  expect tab.is_visible("strong buzz, 140 to 220 ms") and tab.value("Length") == "220"
  tab.click(css("button", text: "soft"))
  enter(tab, "Starts at", "123")
  enter(tab, "Lasts", "45")
  expect tab.is_visible("soft buzz, 123 to 168 ms")
  tab.click("Delete pulse")
  expect tab.count(css("#lane-vibration .pulse")) == 1
}

test "times that don't fit are turned down" {
  tab = open_tab("/")
  tab.click("Add a vibration pulse")
  (field, typed, reason) = each(
    ("Starts at", "99", "That would overlap another pulse on the same track."),
    ("Starts at", "-1", "A pulse lasts at least 1 ms, between 0 and 3000 ms."),
    ("Lasts", "0", "A pulse lasts at least 1 ms, between 0 and 3000 ms."),
    ("Lasts", "9223372036854775807", "A pulse lasts at least 1 ms, between 0 and 3000 ms."),
  )
  enter(tab, field, typed)
  expect tab.is_visible(reason) and tab.value("Starts at") == "140" and tab.value("Lasts") == "80"
}

test "the keys move, stretch and delete the pulse that has the focus" {
  tab = open_tab("/")
  choose(tab, "Wrong item")
  tab.press_in("low beep, 0 to 160 ms", "right")
  tab.press("shift+left")
  expect tab.is_visible("low beep, 10 to 160 ms")
  tab.press("delete")
  tab.press("delete")
  expect tab.count(css("#editor .pulse")) == 4 and tab.is_visible("low beep, 220 to 380 ms")
}

test "the keyboard alone can recolor a light that has other pulses after it" {
  tab = open_tab("/")
  tab.press_in("green light, 0 to 150 ms", "enter")
  tab_to(tab, css("button", text: "red"))
  tab.press("enter")
  expect tab.is_visible("red light, 0 to 150 ms")
}

test "the keyboard reaches every field of every pulse" {
  set_time_limit(120s)

  // Every cue is here, in an order that's neither the tracks' nor the times'.
  sketch: Sketch = [
    (:soft, 6, 1), (:red, 4, 0), (:high, 0, 2), (:green, 0, 3),
    (:low, 8, 1), (:strong, 1, 1), (:amber, 9, 2), (:middle, 3, 0),
  ]
  key = each("enter", "space")
  saved = sketched_profile([(sketch, :normal)], 100)
  tab = open_with(saved)
  for held in saved.signals[0].pulses {
    tab.focus("Add a {held.cue.track.name} pulse")
    tab_to(tab, describe(held))
    tab.press(key)
    for cue in Cue.all {
      if cue.track == held.cue.track { tab_to(tab, css("button", text: cue.name)) }
    }

    for field in ["Starts at", "Lasts"] { tab_to(tab, field) }
    tab_to(tab, role(:button, "Delete pulse"))
    expect tab.name_of(css(".pulse[aria-pressed=true]")) == describe(held)
  }
}

test "+ finds the room before a pulse that's at the very end" {
  tab = open_tab("/")
  tab.focus("high beep, 0 to 80 ms")
  enter(tab, "Starts at", "2900")
  tab.click("Add a tone pulse")
  expect tab.is_visible("high beep, 0 to 80 ms") and tab.is_visible("high beep, 2900 to 2980 ms")
}
