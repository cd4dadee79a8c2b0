import test_tabs { BrowserTab, css, open_tab }
import ../rules/helpers { good_and_wrong, log_text }
import ./steps {
  choose, enter, go_by_feel, log_color, log_counts, open_log, open_with_log, open_with, table_rows,
}

with test_tabs

fn listed(tab: BrowserTab) -> List<Text> { table_rows(tab, "#log-list") }

fn downloaded(tab: BrowserTab) -> List<Text> {
  tab.click("Download the list")
  (tab.downloads().last() else panic("there's a download")).text().lines().map(line => "{line}")
}

test "scans that are held off are listed by priority, with the signal that played instead" {
  tab = open_with_log([
    (0, "Wrong item"), (100, "Good scan"), (399, "Low battery"), (400, "Good scan"),
  ])
  expect listed(tab) == [
    "Row 3|–|100|Good scan|Dropped|–|Wrong item",
    "Row 4|–|399|Low battery|Dropped|–|Wrong item",
  ]
  expect log_counts(tab) == [
    "Good scan: 1 Dropped",
    "Good scan: 1 Clear",
    "Wrong item: 1 Clear",
    "Low battery: 1 Dropped",
  ]

  choose(tab, "Order complete")
  tab.type("Priority", "Critical")
  open_log(tab, log_text([(0, "Order complete"), (499, "Wrong item"), (500, "Wrong item")]))
  expect listed(tab) == ["Row 3|–|499|Wrong item|Dropped|–|Order complete"]
}

test "of four scans in one millisecond, three are dropped for the warning" {
  tab = open_with_log([
    (0, "Good scan"), (0, "Already scanned"), (0, "Wrong item"), (0, "Low battery"),
  ])
  expect listed(tab) == [
    "Row 2|–|0|Good scan|Dropped|–|Wrong item",
    "Row 3|–|0|Already scanned|Dropped|–|Wrong item",
    "Row 5|–|0|Low battery|Dropped|–|Wrong item",
  ]
}

test "an unnoticed warning is listed before an earlier close call" {
  tab = open_with(good_and_wrong(0))
  open_log(tab, log_text([(0, "Good scan"), (30, "Wrong item"), (2000, "Good scan")]))
  close = "Row 2|–|0|Good scan|Close call|30 ms|Wrong item"
  expect listed(tab) == [close] and tab.is_visible("1 scan isn't Clear")
  go_by_feel(tab)
  expect listed(tab) == ["Row 3|–|30|Wrong item|Unnoticed|1970 ms|–", close]
}

test "the download has the list's columns, and no cell that could run as a formula" {
  tab = open_with(good_and_wrong(100))
  enter(tab, "Name", "=1+1")
  go_by_feel(tab)
  open_log(
    tab,
    "time,signal,device\n2027-01-08 06:00:00.250,Wrong item,@B\n7,=1+1,A\n0,Wrong item,A\n300,=1+1,A",
  )
  expect listed(tab)[0] == "Row 2|@B|2027-01-08 06:00:00.250|Wrong item|Confusable|no limit|=1+1"
  lines = downloaded(tab)
  expect tab.downloads()[0].body.starts_with("\u{feff}")
  expect lines[0] == "row,device,time,signal,result,window_ms,other_signal"
  expect lines[1..].map(line => line.replace("\"", "")) == [
    "2,'@B,2027-01-08 06:00:00.250,Wrong item,Confusable,no limit,'=1+1",
    "4,A,0,Wrong item,Confusable,300,'=1+1",
    "3,A,7,'=1+1,Dropped,,Wrong item",
    "5,A,300,'=1+1,Confusable,no limit,Wrong item",
  ]
}

test "a long list comes in pages, none of which is stranded, and is downloaded whole" {
  tab = open_tab("/")
  var scans: List<(Int, Str)> = [(0, "Wrong item"), (1, "Good scan")]
  for second in 1..=24 { scans.push((second * 1000, "Good scan")) }
  open_log(tab, log_text(scans))
  go_by_feel(tab)
  tab.click("Gloves")
  for _ in 0..2 { tab.click(css("#log [aria-label='Next page']")) }
  expect tab.texts(css("#log-list td:first-child"))
    == ["Row 22", "Row 23", "Row 24", "Row 25", "Row 26", "Row 27"]
  expect downloaded(tab).size == 1 + 26

  open_log(tab, log_text(scans))
  expect listed(tab)[0].starts_with("Row 2|")
  tab.click(css("#log [aria-label='Next page']"))
  tab.click("Gloves")
  expect listed(tab) == ["Row 3|–|1|Good scan|Dropped|–|Wrong item"]
}

test "the line, the list, its download and the excerpt agree on a repeated warning" {
  tab = open_tab("/")
  open_log(tab, "time,signal,device\n0,Wrong item,A\n0,Wrong item,A\n100,Wrong item,A\n900,E17,A")
  go_by_feel(tab)
  expect log_color(tab) == "red"
  expect tab.texts(css(".log-line p")) == [
    "In the log, 1 High or Critical scan is Dropped, and 1 scan is Confusable by feel alone, "
      + "and 1 scan is unassigned.",
  ]
  expect listed(tab) == [
    "Row 2|A|0|Wrong item|Dropped|–|Wrong item",
    "Row 3|A|0|Wrong item|Confusable|100 ms|Good scan",
  ]
  expect downloaded(tab)[1..]
    == ["2,A,0,Wrong item,Dropped,,Wrong item", "3,A,0,Wrong item,Confusable,100,Good scan"]
  tab.click("Row 3")
  expect tab.texts(css("#excerpt .explanation"))
    == ["Scanned at 0 on A. It matches “Good scan” throughout its window of 100 ms."]
}
