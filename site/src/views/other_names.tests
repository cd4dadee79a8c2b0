import test_tabs { BrowserTab, css }
import ../rules/helpers { log_text }
import ./steps { choose, enter, log_counts, open_log, open_with_log }

with test_tabs

const with_code: List<(Int, Str)> = [(0, "Good scan"), (100, "E17"), (1000, "Good scan")]

fn summary(tab: BrowserTab) -> Text { tab.texts(css("#log > header p"))[0] }

fn names_listed(tab: BrowserTab) -> List<Text> { tab.texts(css("#log-names td:not(:last-child)")) }

test "a name that's no signal's is listed with its count, and can be assigned" {
  tab = open_with_log(with_code + [(2000, "Idle"), (2001, "Idle")])
  expect names_listed(tab) == ["E17", "1", "Idle", "2"]
  expect summary(tab) == "shift.csv: 5 scans, 3 unassigned"
  tab.type("Signal for Idle", "No signal")
  expect summary(tab) == "shift.csv: 5 scans, 2 with no signal, 1 unassigned"
  expect log_counts(tab) == ["Good scan: 2 Clear"]
  tab.type("Signal for E17", "Wrong item")
  expect summary(tab) == "shift.csv: 5 scans, 2 with no signal"
  expect log_counts(tab) == ["Good scan: 2 Clear", "Wrong item: 1 Clear"]
  tab.type("Signal for Idle", "Unassigned")
  expect summary(tab) == "shift.csv: 5 scans, 2 unassigned" and tab.is_disabled("Undo")
}

test "an assignment lapses while no signal has its name" {
  tab = open_with_log(with_code)
  tab.type("Signal for E17", "Wrong item")
  choose(tab, "Wrong item")
  if each(true, false) { tab.click("Delete signal") } else { enter(tab, "Name", "Mispick") }
  expect summary(tab) == "shift.csv: 3 scans, 1 unassigned"
  expect tab.value("Signal for E17") == "unassigned"
  tab.click("Undo")
  expect log_counts(tab) == ["Good scan: 2 Clear", "Wrong item: 1 Clear"]
  expect tab.value("Signal for E17") == "1"
}

test "an assignment follows its signal up the list" {
  tab = open_with_log([(0, "E17")])
  tab.type("Signal for E17", "Wrong item")
  tab.click("Delete signal")
  expect log_counts(tab) == ["Wrong item: 1 Clear"] and tab.value("Signal for E17") == "0"
}

test "assignments outlast a refused file, but not another log" {
  tab = open_with_log(with_code)
  tab.type("Signal for E17", "No signal")
  open_log(tab, "time,signal")
  expect summary(tab) == "shift.csv: 3 scans, 1 with no signal"
  open_log(tab, log_text(with_code))
  expect summary(tab) == "shift.csv: 3 scans, 1 unassigned"
}

test "a name leaves the list once a signal has it" {
  tab = open_with_log(with_code)
  choose(tab, "Wrong item")
  enter(tab, "Name", "e17")
  expect names_listed(tab) == [] and log_counts(tab) == ["Good scan: 2 Clear", "e17: 1 Clear"]
}

test "a name on a later page can be assigned" {
  names = List.filled_by(11, number => "E{number}")
  tab = open_with_log(names.map(name => (0, name[..])))
  tab.click(css("#log [aria-label='Next page']"))
  tab.type("Signal for E10", "Low battery")
  expect names_listed(tab) == ["E10", "1"] and log_counts(tab) == ["Low battery: 1 Clear"]
}
