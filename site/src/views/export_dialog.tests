import csv
import json
import test_tabs { BrowserTab, css, open_tab }
import ../rules/helpers { Sketches, signal_of, sketched_profile, tap }
import ../rules/muting { Muting }
import ../rules/pulse { Cue }
import ../rules/sample { sample_profile }
import ./steps { choose, enter, go_by_feel, headline_color, open_signals, open_with, set_gap }

with test_tabs

test "each track's table shows its rows and their sum" {
  tab = open_tab("/")
  tab.click("Export")
  tab.click(css("dialog [role=tab]", text: "Wrong item"))
  expect tab.texts(css("#table-tone tbody tr:has(.swatch, .muted)"))
    == ["low 0 160", "off 160 60", "low 220 160", "off 380 20"]
  expect tab.texts(css(".sum"))
    == ["400 on + 0 off = 400 ms", "320 on + 80 off = 400 ms", "280 on + 120 off = 400 ms"]
}

test "both downloads have every track at its full length, even if it's muted" {
  tab = open_tab("/")
  go_by_feel(tab)
  choose(tab, "Wrong item")
  enter(tab, "Length", "437")
  tab.click("Export")
  tab.click("Download CSV")
  tab.click("Download JSON")
  files = tab.downloads()
  expect files.map(file => file.name) == ["pulse-tables.csv", "pulse-tables.json"]
  rows = csv.rows(files[0].text(), ',')
  tables = json.decode<List<pulse_table.PulseTable>>(files[1].text())
  expect tables.map(table => table.length_ms) == [150, 437, 350, 500, 600]
  expect tables.map(table => table.priority) == [:normal, :high, :normal, :normal, :low]
  for table in tables {
    for track in Track.all {
      own = rows.filter(row => row[0] == table.signal and row[3] == track.name)
      expect own.filter_map(row => row[7].to_int()).sum() == table.length_ms
    }
  }
}

test "the downloads are the proved texts, with signals of every priority and a silent one" {
  sketches: Sketches = [
    ([(:red, 0, 9), (:strong, 2, 3)], :critical),
    ([], :low),
    ([(:high, 1, 2)], :high),
    ([(:soft, 0, 4)], :normal),
  ]
  saved = sketched_profile(sketches, 50)
  tab = open_with(saved, muted: Muting { vibration: true })
  for button in ["Export", "Download CSV", "Download JSON"] { tab.click(button) }
  files = tab.downloads()
  expect files[0].body == "\u{feff}{pulse_table.to_csv(saved.signals)}".bytes
  expect files[1].text() == pulse_table.to_json(saved.signals)
}

fn export_at(tab: BrowserTab, ms: Int) {
  tab.click("Export")
  tab.type("Time step", "{ms} ms")
}

fn show(tab: BrowserTab, signal: Str) { tab.click(css("dialog [role=tab]", text: signal)) }

// A track's rows, as in "high 75, off 75". The dialog, the CSV and the JSON have to agree on them,
// and each row has to start where the last one ends.
fn exported_rows(tab: BrowserTab, signal: Str, track: Track) -> Text {
  show(tab, signal)
  for button in ["Download CSV", "Download JSON"] { tab.click(button) }
  files = tab.downloads().reversed()
  expect files[1].name == "pulse-tables.csv" and files[0].name == "pulse-tables.json"
  tables = json.decode<List<pulse_table.PulseTable>>(files[0].text())
  table = tables.first_where(it => it.signal == signal) else panic("the JSON has every signal")
  tracks = [table.light, table.tone, table.vibration]
  rows = tracks[Int(track)]
  for at, row in rows {
    expect row.start_ms == rows[..at].sum(earlier => earlier.duration_ms)
  }

  in_json = rows.map(row => "{row.cue?.name else "off"} {row.start_ms} {row.duration_ms}")
  in_csv = csv.rows(files[1].text(), ',')
    .filter(row => row[0] == signal and row[3] == track.name)
    .map(row => "{if row[4] == "on" { row[5] } else { row[4] }} {row[6]} {row[7]}")
  expect in_csv == in_json
  expect tab.texts(css("#table-{track.name} tbody tr:has(.swatch, .muted)")) == in_json
  rows.map(row => "{row.cue?.name else "off"} {row.duration_ms}").join(", ")
}

const good_scan: (Str, Signal) = ("Good scan", sample_profile().signals[0])

fn refusals(tab: BrowserTab) -> List<Text> { tab.texts(css("dialog .refusals[role=alert] li")) }

fn warnings(tab: BrowserTab) -> List<Text> { tab.texts(css("dialog .setbacks[role=alert] li")) }

fn downloads_offered(tab: BrowserTab) -> Int {
  tab.count("Download CSV") + tab.count("Download JSON")
}

test "the sample at 25 ms is rounded in the export, and not in the editor" {
  set_time_limit(120s)
  tab = open_tab("/")
  export_at(tab, 25)
  expect tab.texts(css("dialog option")) == ["1 ms", "5 ms", "10 ms", "20 ms", "25 ms", "50 ms"]
  expect tab.count(css("dialog [role=alert]")) == 0
  expect exported_rows(tab, "Wrong item", :light) == "red 400"
  expect exported_rows(tab, "Wrong item", :tone) == "low 150, off 75, low 150, off 25"
  expect exported_rows(tab, "Wrong item", :vibration) == "strong 100, off 125, strong 175"
  expect tab.texts(css(".sum"))
    == ["400 on + 0 off = 400 ms", "300 on + 100 off = 400 ms", "275 on + 125 off = 400 ms"]
  expect exported_rows(tab, "Good scan", :tone) == "high 75, off 75"
  tab.click("Close")
  expect tab.is_visible("high beep, 0 to 80 ms")
}

test "the sample's pulses go to the nearest 50 ms" {
  tab = open_tab("/")
  export_at(tab, 50)
  expect exported_rows(tab, "Wrong item", :tone) == "low 150, off 50, low 200"
  expect exported_rows(tab, "Already scanned", :vibration) == "soft 50, off 50, soft 100, off 150"
  expect tab.texts(css("#table-vibration tbody tr:has(.swatch, .muted) td:nth-child(2)"))
    == ["0", "50", "100", "200"]
}

test "a tie goes later, the outer silences may go, and pulses that touch stay two" {
  set_time_limit(120s)
  cases: List<(Int, List<(Cue, Int, Int)>, Text)> = [
    (10, [(:strong, 15, 44)], "off 20, strong 20, off 160"),
    (10, [(:strong, 15, 45)], "off 20, strong 30, off 150"),
    (10, [(:strong, 4, 196)], "strong 200"),
    (25, [(:strong, 0, 90), (:soft, 90, 200)], "strong 100, soft 100"),
  ]
  (ms, buzzes, expected) = cases[each(0..4)]
  tab = open_signals([good_scan, ("Tap", tap(buzzes))])
  export_at(tab, ms)
  expect exported_rows(tab, "Tap", :vibration) == expected
}

test "a pulse that would shrink to nothing stops both downloads, whichever signal is shown" {
  tab = open_signals([good_scan, ("Tap", tap([(:strong, 90, 110)]))])
  export_at(tab, 25)
  for (signal, tables) in [("Good scan", 3), ("Tap", 0)] {
    show(tab, signal)
    expect refusals(tab) == [
      "Tap: The strong buzz from 90 to 110 ms would shrink to nothing. Make it last 25 ms or more.",
    ]
    expect tab.count(css("dialog table")) == tables and downloads_offered(tab) == 0
  }

  expect tab.is_visible("“Tap” has no tables at 25 ms, for the reason above.")
  tab.type("Time step", "10 ms")
  expect refusals(tab) == [] and downloads_offered(tab) == 2
  expect exported_rows(tab, "Tap", :vibration) == "off 90, strong 20, off 90"
}

test "a silence that would shrink to nothing stops both downloads" {
  tab = open_signals([good_scan, ("Tap", tap([(:strong, 0, 90), (:strong, 110, 200)]))])
  export_at(tab, 50)
  expect refusals(tab) == [
    "Tap: The silence from 90 to 110 ms on the vibration track would vanish, so two pulses would "
      + "run together. Make it last 50 ms or more.",
  ]
  expect downloads_offered(tab) == 0
  tab.type("Time step", "5 ms")
  expect exported_rows(tab, "Tap", :vibration) == "strong 90, off 20, strong 90"
}

test "a length that isn't whole steps stops both downloads, until it's mended as the dialog says" {
  tab = open_tab("/")
  export_at(tab, 20)
  advice = "isn't a whole number of steps. Make it a multiple of 20, such as"
  expect refusals(tab) == [
    "Good scan: Its length, 150 ms, {advice} 160 ms.",
    "Already scanned: Its length, 350 ms, {advice} 360 ms.",
  ]
  for (signal, length) in [("Good scan", "160"), ("Already scanned", "360")] {
    expect downloads_offered(tab) == 0
    tab.click("Close")
    choose(tab, signal)
    enter(tab, "Length", length)
    tab.click("Export")
  }

  expect refusals(tab) == []
  expect exported_rows(tab, "Good scan", :light) == "green 160"
  expect warnings(tab) == ["By eye and feel, “Good scan” and “Order complete” are a close call."]
}

test "the time step lasts until a reload, and changes nothing that's saved, undone or reported" {
  tab = open_tab("/")
  reported = css(".headline, .tiles, .droppable, #editor, #burst, #report")
  before = tab.texts(reported)
  tab.click("Save")
  export_at(tab, 25)
  for button in ["Close", "Save"] { tab.click(button) }
  expect tab.downloads()[1] == tab.downloads()[0]
  expect tab.texts(reported) == before and tab.is_disabled("Undo")
  expect tab.stored_keys(:local) + tab.stored_keys(:unsent) == []
  tab.click("Export")
  expect tab.texts(css("dialog option:checked")) == ["25 ms"]
  expect exported_rows(tab, "Good scan", :tone) == "high 75, off 75"
  tab.reload()
  tab.click("Export")
  expect tab.texts(css("dialog option:checked")) == ["1 ms"]
  expect exported_rows(tab, "Good scan", :tone) == "high 80, off 70"
}

test "the tabs stay put between a signal that has tables and one that doesn't" {
  tab = open_tab("/")
  tab.resize(1280, 900)
  export_at(tab, 20)
  before = tab.bounding_box(css("dialog .signal-tabs"))
  show(tab, "Wrong item")
  expect tab.bounding_box(css("dialog .signal-tabs")) == before
}

// These two are easy to tell apart by eye and by ear.
fn green_with_buzz(start: Int, end: Int) -> Signal {
  signal_of([(:green, 0, 300), (:high, 0, 200), (:strong, start, end)])
}

fn red_with_buzz(start: Int, end: Int) -> Signal {
  signal_of([(:red, 0, 300), (:low, 0, 200), (:strong, start, end)])
}

test "two buzzes that round to the same are warned of, and still downloaded" {
  tab = open_signals([("A", green_with_buzz(0, 80)), ("B", red_with_buzz(0, 120))])
  export_at(tab, 50)
  for signal in ["A", "B"] {
    expect exported_rows(tab, signal, :vibration) == "strong 100, off 200"
    expect warnings(tab) == ["By feel alone, “A” and “B” could be confused."]
  }

  expect headline_color(tab) == "amber"
  tab.type("Time step", "10 ms")
  expect tab.count(css("dialog [role=alert]")) == 0
}

test "Export warns of a Clear pair that rounds to a close call" {
  tab = open_signals([("A", green_with_buzz(0, 110)), ("B", red_with_buzz(0, 160))])
  export_at(tab, 20)
  expect warnings(tab) == ["By feel alone, “A” and “B” are a close call."]
  expect headline_color(tab) == "green"
  tab.type("Time step", "10 ms")
  expect tab.count(css("dialog [role=alert]")) == 0
}

test "Export warns of a buzz that rounds to the next scan, at the pace that's set" {
  tab = open_signals([("A", green_with_buzz(0, 100)), ("B", red_with_buzz(180, 300))])
  export_at(tab, 50)
  expect warnings(tab) == ["By feel alone, “B” could go unnoticed."]
  tab.click("Close")
  set_gap(tab, 210)
  tab.click("Export")
  expect tab.count(css("dialog [role=alert]")) == 0
}

test "no step that suits the sample makes it worse" {
  tab = open_tab("/")
  tab.click("Export")
  for ms in [1, 5, 10, 25, 50] {
    tab.type("Time step", "{ms} ms")
    expect tab.count(css("dialog [role=alert]")) == 0 and downloads_offered(tab) == 2
  }
}

test "while a signal is refused, there's only that refusal" {
  tab = open_signals([("A", green_with_buzz(0, 80)), ("B", red_with_buzz(0, 120))])
  tab.click("Add a signal")
  enter(tab, "Length", "310")
  export_at(tab, 50)
  expect tab.count(css("dialog [role=alert]")) == 1 and warnings(tab) == []
  tab.click("Close")
  enter(tab, "Length", "300")
  tab.click("Export")
  expect warnings(tab) == ["By feel alone, “A” and “B” could be confused."]
}

test "the sample, once it's mended for 20 ms, has one thing worse, and both downloads" {
  tab = open_tab("/")
  enter(tab, "Length", "160")
  choose(tab, "Already scanned")
  enter(tab, "Length", "360")
  export_at(tab, 20)
  expect tab.is_visible("Rounding to 20 ms makes 1 thing worse, with a scan every 200 ms.")
  expect warnings(tab) == ["By eye and feel, “Good scan” and “Order complete” are a close call."]
  expect downloads_offered(tab) == 2
}

test "Export warns of a confusable pair, then an unnoticed signal, and then a close call" {
  buzzes = [("A", 0, 110), ("B", 0, 160), ("C", 0, 120), ("D", 190, 300)]
  tab = open_signals(
    buzzes.map(((name, start, end)) => (name, signal_of([(:strong, start, end)], length: 300)))
  )
  export_at(tab, 20)
  expect tab.is_visible("Rounding to 20 ms makes 3 things worse, with a scan every 200 ms.")
  expect warnings(tab) == [
    "By all senses, “A” and “C” could be confused.",
    "By all senses, “D” could go unnoticed.",
    "By all senses, “A” and “B” are a close call.",
  ]
}
