// The largest profile and the largest logs that the limits allow.
import csv
import json
import test_tabs { css, open_blank_tab, open_tab, wait }
import ./rules/helpers { full_log, largest_profile }
import ./rules/profile { max_signals }
import ./rules/pulse { max_length }
import ./rules/pulse_table { PulseTable }
import ./rules/signal { Signal, max_pulses }
import ./views/steps { go_by_feel, log_color, log_counts, open_log, open_with, table_rows }

with test_tabs

test "the largest profile has all of its pairs reported, and fits the screen" {
  set_time_limit(120s)
  tab = open_blank_tab()
  tab.store(:local, "profile", json.encode(largest_profile()))
  tab.resize(each(375, 1000), 800)
  tab.visit("/")
  expect tab.has_text(css("#report > header"), "66 pairs")
  var listed = Set.of(tab.texts(css(".pair-name")))
  for _ in 0..2 {
    tab.click("Next page")
    for name in tab.texts(css(".pair-name")) { listed.add(name) }
  }

  expect listed.size == 66
  expect not tab.overflows_horizontally(css("html"))
  tab.click("Export")
  expect not tab.overflows_horizontally(css("dialog, dialog .track-rows"))
}

test "the largest profile is downloaded in whole steps, with all of its pulses" {
  set_time_limit(120s)
  tab = open_with(largest_profile())
  tab.click("Export")
  tab.type("Time step", "25 ms")
  for button in ["Download CSV", "Download JSON"] { tab.click(button) }
  files = tab.downloads()
  in_csv = csv.rows(files[0].text(), ',')[1..].map(row => "{row[4]} {row[7]}")
  rows = json.decode<List<PulseTable>>(files[1].text())
    .flat_map(table => table.light + table.tone + table.vibration)
  expect in_csv == rows.map(row => "{row.state.name} {row.duration_ms}")
  expect rows.count(row => row.state == :on) == max_signals * max_pulses
  expect rows.all(row => row.duration_ms % 25 == 0)
  expect rows.sum(row => row.duration_ms) == max_signals * 3 * max_length
}

test "no pair is stranded on another page when the table shrinks, and its footer goes" {
  tab = open_with(largest_profile())
  for button in ["Next page", "Next page", "Restore the sample", "Replace"] { tab.click(button) }
  expect tab.count(css(".pair-name")) == 10
}

test "50,000 scans are all counted and downloaded, and one more is refused" {
  set_time_limit(120s)
  tab = open_tab("/")
  text = full_log("time,signal", index => {
    "{index * 200},{if index % 10 == 9 { "Wrong item" } else { "Good scan" }}"
  })

  open_log(tab, text)
  expect log_counts(tab)
    == ["Good scan: 4,999 Dropped", "Good scan: 40,001 Clear", "Wrong item: 5,000 Clear"]
  go_by_feel(tab)
  counts_by_feel: List<Text> = [
    "Good scan: 4,999 Dropped",
    "Good scan: 40,001 Confusable",
    "Wrong item: 5,000 Clear",
  ]
  expect log_counts(tab) == counts_by_feel
  tab.click("Download the list")
  file = tab.downloads()[0].text()
  lines = file.lines()
  expect lines.size == 1 + 45_000
  expect lines[1] == "12,,2000,Good scan,Dropped,,Wrong item"
  expect lines[5000] == "2,,0,Good scan,Confusable,200,Wrong item"
  expect lines[5000..].all(line => line.ends_with(",Good scan,Confusable,200,Wrong item"))

  open_log(tab, text + "10000000,Good scan")
  expect tab.has_text(css("#log .alert"), "Row 50002 is one scan too many.")
  expect log_counts(tab) == counts_by_feel
}

test "a pulse follows a held key while 50,000 scans are open" {
  set_time_limit(120s)
  tab = open_tab("/")
  text = full_log("time,signal,device", index => {
    name = if index % 7 == 6 { "Wrong item" } else { "Good scan" }
    "{1_799_388_000_000 + 500 * index},{name},{index % 20}"
  })

  open_log(tab, text)
  tab.click("green light, 0 to 150 ms")
  for step in 1..=60 {
    if step == 1 { tab.key_down("right") } else { tab.key_repeat("right") }
    expect tab.name_of(css("#pulse-0")) == "green light, {step * 10} to {step * 10 + 150} ms"
    wait(33ms)
  }

  tab.key_up("right")
  wait(1s)
  expect log_counts(tab) == ["Good scan: 42,858 Clear", "Wrong item: 7,142 Clear"]
  expect log_color(tab) == "green"
}

// Its scans are in no order, on 40 devices. Each is for one of the largest profile's signals, or
// else has a name of its own.
fn largest_log(has_own_names: Bool) -> Text {
  full_log("time,device,signal", index => {
    moment = Moment.from_ms(1_799_388_000_000 + index * 7919 % 50_000 * 3)
    number = if has_own_names { 100 + index } else { index * index % 1009 % max_signals }
    "{moment},Handheld scanner {index * 31 % 997 % 40},Wrong warehouse aisle {number}"
  })
}

// `stet profile site/src/largest.tests --only follows` times these steps.
test "the largest log follows every edit" {
  set_time_limit(120s)
  tab = open_with(largest_profile())
  open_log(tab, largest_log(false))
  expect log_color(tab) == "red"
  tab.click("Gloves")
  expect table_rows(tab, "#log-list").size == 10
  tab.click(css("#log-list tbody tr:first-child button"))
  expect log_color(tab) == "red"
  tab.type("Priority", "Critical")
  expect log_color(tab) == "red"
  tab.point_at(css("#pulse-1"), 8.0, 8.0)
  tab.pointer_down()
  expect log_color(tab) == "red"
  for step in 1..=10 {
    tab.point_at(css("#lane-light"), 40.0 + 5.0 * F64(step), 8.0)
  }

  expect log_color(tab) == "red"
  tab.pointer_up()
  expect log_color(tab) == "red"
  tab.click("Download the list")
  expect log_color(tab) == "red"
  open_log(tab, largest_log(true))
  expect log_color(tab) == "amber"
  tab.type("Signal for Wrong warehouse aisle 100", "No signal")
  expect log_color(tab) == "amber"
  tab.click("Undo")
  expect log_color(tab) == "amber"
}
