import test_tabs { css, open_tab, wait }
import ../rules/helpers { Sketches, sketched_profile }
import ../speaker { Speaker }
import ./steps { QuietSpeaker, choose, enter, handset_output, open_with }

with test_tabs

test "the handset follows a signal's three tracks" {
  tab = open_tab("/")
  choose(tab, "Wrong item")
  tab.click("Play this signal")
  wait(50ms)
  expect handset_output(tab) == "red light, low beep, strong buzz"
  expect tab.count(css(".lamp.cue-red, .waves.cue-low, .tremors.cue-strong, .shake-strong")) == 4
  wait(150ms)
  expect handset_output(tab) == "red light" and tab.count(css(".waves, .tremors")) == 0
  wait(300ms)
  expect handset_output(tab) == "still" and tab.texts(css(".screen")) == ["Ready"]
}

test "a good scan doesn't cut off the wrong-item warning" {
  tab = open_tab("/")
  tab.click("Play the burst")

  // The sixth scan, a good one, comes at 1000 ms.
  wait(1080ms)
  expect handset_output(tab) == "red light, low beep, strong buzz"
  expect tab.texts(css(".screen strong")) == ["Wrong item"]
  wait(1s)
  expect tab.is_visible("Play the burst")
}

test "frame by frame, a higher priority cuts in and a lower one doesn't"
    with Speaker = QuietSpeaker {} {
  sketches: Sketches = [([(:green, 0, 12)], :normal), ([(:red, 0, 3), (:low, 4, 10)], :critical)]
  var saved = sketched_profile(sketches, 100)
  for index in [0, 1, 0, 0] { saved.add_scan(saved.signals[index].id) }
  tab = open_with(saved)

  // At this rate, a frame falls on the very millisecond of each scan.
  tab.set_frame_rate(50)
  tab.click("Play the burst")
  var seen = List<Text>()
  for _ in 0..23 {
    labels = tab.texts(css(".screen strong, .is-playing .scan-number"))
    seen.push("{handset_output(tab)} {labels.join(" ")}")
    wait(20ms)
  }

  runs = [
    ("green light S1 1", 5), ("red light S2 2", 2), ("low beep S2 2", 6), ("still ", 2),
    ("green light S1 4", 7), ("still ", 1),
  ]
  expect seen == runs.flat_map(((shown, frames)) => List<Text>.filled(frames, shown))
}

test "slow motion stretches the time, and a second press starts over" {
  tab = open_tab("/")
  tab.click("¼×")
  for _ in 0..2 {
    tab.click("Play this signal")
    wait(500ms)
    expect handset_output(tab) == "green light"
  }
}

test "Stop or an edit ends the playback" {
  tab = open_tab("/")
  tab.click("Play the burst")
  wait(700ms)
  if each(true, false) { tab.click("Stop") } else { enter(tab, "Length", "160") }
  wait(50ms)
  expect handset_output(tab) == "still" and tab.is_visible("Play the burst")
}
