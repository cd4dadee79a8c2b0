// That the page fits a phone's screen, and that all of it can be reached there.
import json
import test_tabs { css, open_tab, wait }
import ./rules/helpers { largest_profile, signal_of }
import ./rules/profile { max_signals }
import ./rules/pulse { Pulse }
import ./rules/signal { Signal }
import ./views/steps { open_signals, open_with }

with test_tabs

test "on a phone, the handset comes into view while a signal plays" {
  tab = open_tab("/")
  tab.resize(375, 700)
  tab.click("Play this signal")
  wait(1s)
  expect tab.bounding_box(css(".handset")).y > 0.0
  wait(1s)
  expect tab.bounding_box(css(".handset")).y < 0.0
}

test "on a phone, Help opens at its top" {
  tab = open_tab("/")
  tab.resize(375, 700)
  tab.click("Help")
  expect tab.bounding_box(css("dialog h2")).y > 0.0
}

test "on a phone, a long file name fits the question" {
  tab = open_tab("/")
  tab.resize(375, 700)
  tab.click("Delete signal")
  name = "scanner_profile_for_the_north_loading_dock.json"
  tab.add_file(name, "application/json", json.encode(largest_profile()))
  tab.type(css(".toolbar input[type=file]"), name)
  expect tab.has_text(css("dialog"), name) and not tab.overflows_horizontally(css("dialog"))
}

test "eleven droppable signals take little room on a phone, and the last can be reached" {
  set_time_limit(120s)
  tab = open_with(largest_profile())
  tab.resize(375, 700)
  tab.type("Priority", "Critical")
  expect tab.count(css(".droppable li")) == 11
  expect not tab.overflows_horizontally(css("html"))
  expect not tab.overflows_horizontally(css(".droppable ul"))
  tab.scroll_by(css(".droppable ul"), 0.0, 1000.0)
  (list, last) =
    (tab.bounding_box(css(".droppable")), tab.bounding_box(css(".droppable li:last-child")))
  expect list.height < 160.0
  expect list.y < last.y and last.y + last.height < list.y + list.height + 1.0
}

test "on a phone, twelve signals that can't be exported are all named, and nothing is cut off" {
  set_time_limit(120s)
  var crowded = largest_profile()
  for number, signal in copy crowded.signals {
    var changed = copy signal
    changed.name = "W".repeat(22) + number.zero_pad(2)
    changed.replace_pulse(29, Pulse { cue: :strong, start: 2980, end: 2990 })
    crowded.update_signal(changed)
  }

  tab = open_with(crowded)
  tab.resize(320, 700)
  tab.click("Export")
  tab.type("Time step", "50 ms")
  expect tab.texts(css(".refusals strong")) == crowded.signals.map(signal => "{signal.name}:")
  expect not tab.overflows_horizontally(css("dialog, .refusals, .refusals li, dialog .empty"))
  expect 0.0 < tab.bounding_box(css(".refusals li:first-child")).y < 350.0
}

test "on a phone, a warning of all 66 pairs fits, and its last line can be reached" {
  set_time_limit(120s)
  names = List.filled_by(max_signals, number => "W".repeat(22) + number.zero_pad(2))
  var signals = List<(Str, Signal)>()
  for number, name in names {
    signals.push((name, signal_of([(:strong, 0, 90 + number)], length: 300)))
  }

  tab = open_signals(signals)
  tab.resize(320, 700)
  tab.click("Export")
  tab.type("Time step", "50 ms")
  expect tab.count(css(".setbacks li")) == 66
  expect tab.is_visible("Rounding to 50 ms makes 66 things worse, with a scan every 200 ms.")
  expect not tab.overflows_horizontally(css("dialog, .setbacks, .setbacks ul"))
  tab.scroll_by(css(".setbacks ul"), 0.0, 10_000.0)
  (warning, last) =
    (tab.bounding_box(css(".setbacks")), tab.bounding_box(css(".setbacks li:last-child")))
  expect 0.0 < warning.y < last.y and last.y + last.height < warning.y + warning.height < 700.0
}
