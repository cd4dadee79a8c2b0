import test_tabs { BrowserTab, css, open_tab }
import ../rules/helpers { log_text, repeat_at }
import ./steps { go_by_feel, log_color, log_counts, open_log, open_with_log }

with test_tabs

const quick_repeat = repeat_at(1220)

test "each signal's results are counted, under the present muting" {
  tab = open_with_log(quick_repeat)
  expect tab.texts(css("#log > header p, #log > h3"))[..2]
    == ["shift.csv: 3 scans", "Results: all senses"]
  expect log_counts(tab) == ["Good scan: 1 Clear", "Wrong item: 2 Clear"]
  go_by_feel(tab)
  expect log_counts(tab)
    == ["Good scan: 1 Clear", "Wrong item: 1 Confusable", "Wrong item: 1 Clear"]
}

test "a scan is held off only by its own device" {
  tab = open_tab("/")
  rows = [
    ("Signal,Aisle", "Device", "Time"),
    (`good  SCAN,"4, north"`, "B", "2027-01-09 00:00:00.950"),
    ("Good scan,4", "B", "2027-01-09T00:00:00.050Z"),
    ("Wrong item,7", "A", "2027-01-08T23:59:59.950Z"),
  ]
  open_log(tab, rows.map(row => "{row.0},{row.1},{row.2}").join("\r\n"))
  expect log_counts(tab) == ["Good scan: 2 Clear", "Wrong item: 1 Clear"]
  open_log(tab, rows.map(row => "{row.0},{row.2}").join("\r\n"))
  expect log_counts(tab) == ["Good scan: 1 Dropped", "Good scan: 1 Clear", "Wrong item: 1 Clear"]
}

// Whether the overview's line and the panel each say that the scans share a device.
fn says_one_device(tab: BrowserTab) -> [Bool; 2] {
  note = "No scan names a device, so all the scans were taken as one device's."
  [tab.has_text(css(".log-line"), note), tab.has_text(css("#log"), note)]
}

test "the page says when a heading that it doesn't know has put every scan on one device" {
  tab = open_tab("/")
  rows = "0,Wrong item,B\n100,Good scan,A\n200,Good scan,A"
  open_log(tab, "time,signal,device_id\n{rows}")
  expect log_color(tab) == "green" and says_one_device(tab) == [true, true]
  open_log(tab, "time,signal,device\n{rows}")
  expect log_color(tab) == "red" and says_one_device(tab) == [false, false]
}

test "the note on devices shows just when no scan names one, whatever the line's color" {
  set_time_limit(120s)
  tab = open_tab("/")
  (color, gap) = each(("red", 220), ("amber", 221), ("green", 270))
  for (heading, first, last, is_named) in [
    ("device", "A", "A", true),
    ("scanner", "A", "B", false),
    (" Device ", "", "B", true),
    ("device", "", " ", false),
    ("device", "B", "", true),
  ] {
    open_log(
      tab,
      "time,signal,{heading}\n0,Good scan,{first}\n"
        + "1000,Wrong item,{last}\n{1000 + gap},Wrong item,{last}",
    )
    expect log_color(tab) == color and says_one_device(tab) == [not is_named; 2]
  }
}

test "a row whose device is shifted by an unquoted comma is refused" {
  tab = open_with_log(quick_repeat)
  headings = "time,signal,aisle,device"
  open_log(tab, "{headings}\n0,Wrong item,4, north,A\n100,Wrong item,4,A")
  expect tab.texts(css("#log [role=alert]")) == [
    "shift.csv wasn't opened. Row 2 has more cells than there are headings. "
      + "Put quotes round any cell that has a comma in it.",
  ]
  expect log_counts(tab) == ["Good scan: 1 Clear", "Wrong item: 2 Clear"]
  open_log(tab, "{headings}\n0,Wrong item,\"4, north\",A\n100,Wrong item,4,A,,")
  expect log_counts(tab) == ["Wrong item: 2 Clear"] and log_color(tab) == "red"
}

test "a bad file is refused with its reason, and the previous log stays" {
  tab = open_with_log(quick_repeat)
  var files: List<(List<u8>, Text)> = [
    (concat(["time,signal\n"]), "It has no scans."),
    (concat(["time,name\n0,Good scan"]), "It has no “signal” heading."),
    (concat(["time,signal\n0,Good scan\n\n5,"]), "Row 4 has an empty signal."),
    (concat(["time,signal\n0,\"Good"]), "Row 2 isn't valid CSV: a quote isn't closed."),
    (concat(["time,signal\n0,Refus", [0xe9]]), "It isn't UTF-8 text."),
  ]
  for time in ["2027-02-30 06:00:00.000", "12.5", "-1", "2027-01-08 06:00:00"] {
    files.push((concat(["time,signal\n0,Good scan\n{time},Good scan"]), "Row 3 has a bad time."))
  }

  for (contents, reason) in files {
    open_log(tab, contents)
    expect tab.has_text(css("#log .alert"), "shift.csv wasn't opened. {reason}")
    expect log_counts(tab) == ["Good scan: 1 Clear", "Wrong item: 2 Clear"]
  }

  open_log(tab, log_text([(0, "Low battery")]))
  expect tab.count(css("#log .alert")) == 0 and log_counts(tab) == ["Low battery: 1 Clear"]
}

test "a log lasts until it's closed or the page is reloaded" {
  tab = open_with_log(quick_repeat)
  for button in ["Restore the sample", "Replace", "Undo"] { tab.click(button) }
  expect log_counts(tab).size == 2
  if each(true, false) { tab.click("Close the log") } else { tab.reload() }
  expect log_counts(tab) == [] and not tab.is_visible("Close the log")
}

test "a log changes nothing that's saved, undone, exported or reported of the profile" {
  tab = open_tab("/")
  reported = css(".headline, .tiles, .droppable, #burst, #report")
  before = tab.texts(reported)
  for has_log in [false, true] {
    if has_log { open_log(tab, log_text(quick_repeat)) }
    for button in ["Save", "Export", "Download CSV", "Download JSON", "Close"] { tab.click(button) }
  }

  files = tab.downloads()
  expect files.size == 6 and files[..3] == files[3..]
  expect tab.texts(reported) == before and tab.is_disabled("Undo")
  expect tab.stored_keys(:local) + tab.stored_keys(:unsent) == []
}
