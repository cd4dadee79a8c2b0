import test_tabs { BrowserTab, css, wait }
import ../rules/helpers { by_feel, good_and_wrong, log_text, repeat_at }
import ../rules/muting { Muting }
import ../views/steps {
  choose, enter, go_by_feel, headline_color, log_color, log_counts, muting_of, open_log,
  open_with_log, open_with, table_rows,
}

with test_tabs

fn sentence(tab: BrowserTab) -> Text { tab.texts(css(".log-line p"))[0] }

fn see_why(tab: BrowserTab) { tab.click(css(".log-line button", text: "See why")) }

test "a quick second warning turns the log's line red, though the headline stays green" {
  tab = open_with_log(repeat_at(1220))
  expect log_counts(tab) == ["Good scan: 1 Clear", "Wrong item: 2 Clear"]
  expect log_color(tab) == "red" and headline_color(tab) == "green"
  expect sentence(tab) == "In the log, 1 scan is Confusable by feel alone."
  see_why(tab)
  expect muting_of(tab) == by_feel and headline_color(tab) == "green"
  expect table_rows(tab, "#log-list") == ["Row 3|–|1000|Wrong item|Confusable|220 ms|Good scan"]
  tab.resize(375, 700)
  see_why(tab)
  expect 0.0 < tab.bounding_box(css("#log h2")).y < 100.0
  tab.click("Close the log")
  wait(50ms)
  expect tab.count(css(".log-line")) == 0
}

test "the line is amber while the window is under 50 ms too short, and then green" {
  time = each(1221, 1269)
  tab = open_with_log(repeat_at(time))
  expect log_color(tab) == "amber"
  expect sentence(tab) == "In the log, 1 scan is a Close call by feel alone."
  see_why(tab)
  expect muting_of(tab) == by_feel
  expect table_rows(tab, "#log-list")
    == ["Row 3|–|1000|Wrong item|Close call|{time - 1000} ms|Good scan"]
  open_log(tab, log_text(repeat_at(1270)))
  expect log_color(tab) == "green" and not tab.is_visible("See why")
}

test "the line follows an edit and its Undo" {
  tab = open_with_log(repeat_at(1220))
  choose(tab, "Wrong item")
  tab.focus("strong buzz, 220 to 400 ms")
  enter(tab, "Starts at", "110")
  expect tab.is_visible("strong buzz, 110 to 290 ms") and log_color(tab) == "green"
  tab.click("Undo")
  expect log_color(tab) == "red"
}

test "only a High or Critical scan turns the line red by being dropped" {
  tab = open_with_log([
    (0, "Wrong item"), (100, "Good scan"), (399, "Low battery"), (400, "Good scan"),
  ])
  expect log_color(tab) == "green"
  open_log(tab, log_text([
    (0, "Good scan"), (0, "Already scanned"), (0, "Wrong item"), (0, "Low battery"),
  ]))
  expect log_color(tab) == "green"
  choose(tab, "Order complete")
  tab.type("Priority", "Critical")
  tab.click("Gloves")
  open_log(tab, log_text([(0, "Order complete"), (499, "Wrong item"), (500, "Wrong item")]))
  expect log_color(tab) == "red"
  expect sentence(tab) == "In the log, 1 High or Critical scan is Dropped."
  expect log_counts(tab)
    == ["Wrong item: 1 Dropped", "Wrong item: 1 Clear", "Order complete: 1 Clear"]
  see_why(tab)
  expect muting_of(tab) == Muting { vibration: true }
}

test "the line follows an assignment, and an unassigned name alone leaves the muting as it is" {
  tab = open_with_log([(0, "Good scan"), (100, "E17"), (1000, "Good scan")])
  tab.click("Gloves")
  expect log_color(tab) == "amber" and sentence(tab) == "In the log, 1 scan is unassigned."
  see_why(tab)
  expect muting_of(tab) == Muting { vibration: true }
  tab.type("Signal for E17", "No signal")
  expect log_color(tab) == "green"
  tab.type("Signal for E17", "Wrong item")
  expect log_color(tab) == "red"
  see_why(tab)
  expect muting_of(tab) == Muting { tone: true }
  expect table_rows(tab, "#log-list") == ["Row 2|–|0|Good scan|Confusable|100 ms|Order complete"]

  // The present muting comes before the tiles.
  tab.click("Looking away")
  see_why(tab)
  expect muting_of(tab) == by_feel
}

test "See why goes to a close call on a tile, though a name is unassigned too" {
  tab = open_with_log(repeat_at(1221) + [(5000, "E17")])
  expect sentence(tab)
    == "In the log, 1 scan is a Close call by feel alone, and 1 scan is unassigned."
  see_why(tab)
  expect muting_of(tab) == by_feel
}

test "a close call under the present muting comes before an unnoticed scan on a tile" {
  tab = open_with(good_and_wrong(0))
  open_log(tab, log_text([(0, "Good scan"), (30, "Wrong item"), (2000, "Good scan")]))
  see_why(tab)
  expect log_color(tab) == "amber" and muting_of(tab) == Muting {}
  go_by_feel(tab)
  expect sentence(tab) == "In the log, 1 scan is Unnoticed by feel alone."
  tab.click("Gloves")
  expect sentence(tab) == "In the log, 3 scans are Confusable with every track muted."
}
