import csv
import json
import test_tabs { css, open_tab }
import ../rules/helpers { Sketches, sketched_profile }
import ../rules/muting { Muting }
import ./steps { choose, enter, go_by_feel, open_with }

with test_tabs

test "each track's table shows its steps and their sum" {
  tab = open_tab("/")
  tab.click("Export")
  tab.click(css("dialog [role=tab]", text: "Wrong item"))
  expect tab.texts(css("#table-tone tbody tr:has(.swatch, .muted)"))
    == ["low 0 160", "off 160 60", "low 220 160", "off 380 20"]
  expect tab.texts(css(".sum"))
    == ["400 on + 0 off = 400 ms", "320 on + 80 off = 400 ms", "280 on + 120 off = 400 ms"]
}

test "both downloads have every track at its full length, even if it's muted" {
  tab = open_tab("/")
  go_by_feel(tab)
  choose(tab, "Wrong item")
  enter(tab, "Length", "437")
  tab.click("Export")
  tab.click("Download CSV")
  tab.click("Download JSON")
  files = tab.downloads()
  expect files.map(file => file.name) == ["pulse-tables.csv", "pulse-tables.json"]
  rows = csv.rows(files[0].text(), ',')
  tables = json.decode<List<pulse_table.PulseTable>>(files[1].text())
  expect tables.map(table => table.length_ms) == [150, 437, 350, 500, 600]
  expect tables.map(table => table.priority) == [:normal, :high, :normal, :normal, :low]
  for table in tables {
    for track in Track.all {
      steps = rows.filter(row => row[0] == table.signal and row[3] == track.name)
      expect steps.filter_map(row => row[7].to_int()).sum() == table.length_ms
    }
  }
}

test "the downloads are the proved texts, with signals of every priority and a silent one" {
  sketches: Sketches = [
    ([(:red, 0, 9), (:strong, 2, 3)], :critical),
    ([], :low),
    ([(:high, 1, 2)], :high),
    ([(:soft, 0, 4)], :normal),
  ]
  saved = sketched_profile(sketches, 50)
  tab = open_with(saved, muted: Muting { vibration: true })
  for button in ["Export", "Download CSV", "Download JSON"] { tab.click(button) }
  files = tab.downloads()
  expect files[0].body == "\u{feff}{pulse_table.to_csv(saved.signals)}".bytes
  expect files[1].text() == pulse_table.to_json(saved.signals)
}
