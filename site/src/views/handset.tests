import test_tabs { css, open_tab, wait }
import ./steps { choose, enter, handset_output }

with test_tabs

test "the handset follows a signal's three tracks" {
  tab = open_tab("/")
  choose(tab, "Wrong item")
  tab.click("Play this signal")
  wait(50ms)
  expect handset_output(tab) == "red light, low beep, strong buzz"
  expect tab.count(css(".lamp.cue-red, .waves.cue-low, .tremors.cue-strong, .shake-strong")) == 4
  wait(150ms)
  expect handset_output(tab) == "red light" and tab.count(css(".waves, .tremors")) == 0
  wait(300ms)
  expect handset_output(tab) == "still" and tab.texts(css(".screen")) == ["Ready"]
}

test "a good scan doesn't cut off the wrong-item warning" {
  tab = open_tab("/")
  tab.click("Play the burst")

  // The sixth scan, a good one, comes at 1000 ms.
  wait(1080ms)
  expect handset_output(tab) == "red light, low beep, strong buzz"
  expect tab.texts(css(".screen strong")) == ["Wrong item"]
  wait(1s)
  expect tab.is_visible("Play the burst")
}

test "slow motion stretches the time, and a second press starts over" {
  tab = open_tab("/")
  tab.click("¼×")
  for _ in 0..2 {
    tab.click("Play this signal")
    wait(500ms)
    expect handset_output(tab) == "green light"
  }
}

test "Stop or an edit ends the playback" {
  tab = open_tab("/")
  tab.click("Play the burst")
  wait(700ms)
  if each(true, false) { tab.click("Stop") } else { enter(tab, "Length", "160") }
  wait(50ms)
  expect handset_output(tab) == "still" and tab.is_visible("Play the burst")
}
