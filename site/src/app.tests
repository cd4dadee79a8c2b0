import json
import test_tabs { css, open_blank_tab, open_tab, wait }
import ./rules/profile { Profile, max_scans, max_signals }
import ./rules/pulse { Cue, Pulse, max_length }
import ./rules/signal { Signal, max_pulses }
import ./views/steps { open_with }

with test_tabs

fn busy_signal(number: Int) -> Signal {
  var made = Signal(1, "Wrong warehouse aisle {number}", :normal, max_length)
  for index in 0..max_pulses {
    start = index * 100 + number
    made.add_pulse(Pulse { cue: Cue.all[(index + number) % 8], start, end: start + 70 })
  }

  made
}

fn largest_profile() -> Profile {
  var made = Profile(busy_signal(0), 1500)
  for number in 1..max_signals { _ = made.add_signal(busy_signal(number)) }
  for index in 0..max_scans { made.add_scan(index % max_signals + 1) }
  made
}

test "the largest profile has all of its pairs reported, and fits the screen" {
  set_time_limit(120s)
  tab = open_blank_tab()
  tab.store(:local, "profile", json.encode(largest_profile()))
  tab.resize(each(375, 1000), 800)
  tab.visit("/")
  expect tab.has_text(css("#report > header"), "66 pairs")
  var listed = Set.of(tab.texts(css(".pair-name")))
  for _ in 0..2 {
    tab.click("Next page")
    for name in tab.texts(css(".pair-name")) { listed.add(name) }
  }

  expect listed.size == 66
  expect not tab.overflows_horizontally(css("html"))
  tab.click("Export")
  expect not tab.overflows_horizontally(css("dialog, dialog .steps"))
}

test "eleven droppable signals take little room on a phone, and the last can be reached" {
  set_time_limit(120s)
  tab = open_with(largest_profile())
  tab.resize(375, 700)
  tab.type("Priority", "Critical")
  expect tab.count(css(".droppable li")) == 11
  expect not tab.overflows_horizontally(css("html"))
  expect not tab.overflows_horizontally(css(".droppable ul"))
  tab.scroll_by(css(".droppable ul"), 0.0, 1000.0)
  (list, last) =
    (tab.bounding_box(css(".droppable")), tab.bounding_box(css(".droppable li:last-child")))
  expect list.height < 160.0
  expect list.y < last.y and last.y + last.height < list.y + list.height + 1.0
}

test "no pair is stranded on another page when the table shrinks, and its footer goes" {
  tab = open_with(largest_profile())
  for button in ["Next page", "Next page", "Restore the sample", "Replace"] { tab.click(button) }
  expect tab.count(css(".pair-name")) == 10
}

test "on a phone, the handset comes into view while a signal plays" {
  tab = open_tab("/")
  tab.resize(375, 700)
  tab.click("Play this signal")
  wait(1s)
  expect tab.bounding_box(css(".handset")).y > 0.0
  wait(1s)
  expect tab.bounding_box(css(".handset")).y < 0.0
}

test "on a phone, Help opens at its top" {
  tab = open_tab("/")
  tab.resize(375, 700)
  tab.click("Help")
  expect tab.bounding_box(css("dialog h2")).y > 0.0
}

test "on a phone, a long file name fits the question" {
  tab = open_tab("/")
  tab.resize(375, 700)
  tab.click("Delete signal")
  name = "scanner_profile_for_the_north_loading_dock.json"
  tab.add_file(name, "application/json", json.encode(largest_profile()))
  tab.type(css(".toolbar input[type=file]"), name)
  expect tab.has_text(css("dialog"), name) and not tab.overflows_horizontally(css("dialog"))
}

test "every tooltip is on something that can have the focus" {
  tab = open_tab("/")
  tab.focus("high beep, 0 to 80 ms")
  expect tab.count(css("[data-tip]")) > 0
  expect tab.texts(css("[data-tip]:not(button, input, select, a)")) == []
}

test "random use doesn't break the page" {
  set_time_limit(120s)
  open_tab("/").run_random_steps(60)
}
