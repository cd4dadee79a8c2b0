import test_tabs { css, open_tab, role }
import ./steps { choose }

with test_tabs

test "each tab shows its own signal's pulses" {
  tab = open_tab("/")
  expect tab.count(css("#editor .pulse")) == 3
    and tab.is_visible(role(:img, "high beep, 0 to 80 ms"))
  choose(tab, "Wrong item")
  expect tab.count(css("#editor .pulse")) == 5 and tab.count(css("#lane-vibration .pulse")) == 2
}

test "pulses and the next scan are drawn to scale" {
  tab = open_tab("/")
  choose(tab, "Wrong item")
  lane = tab.bounding_box(css("#lane-vibration"))
  buzz = tab.bounding_box(role(:img, "strong buzz, 220 to 400 ms"))
  cut = tab.bounding_box(css("#editor .next-scan"))
  tick = tab.bounding_box(css("#editor .tick", text: "300"))
  edges = [buzz.x, buzz.x + buzz.width, cut.x, tick.x + tick.width / 2.0]
  expect edges.map(x => ((x - lane.x) / lane.width * 700.0).round()) == [220.0, 400.0, 200.0, 300.0]
}
