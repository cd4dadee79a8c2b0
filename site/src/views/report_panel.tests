import test_tabs { BrowserTab, css, open_tab }
import ../rules/helpers { signal_of }
import ../rules/pulse { Cue }
import ../rules/signal { Signal }
import ./steps { choose, go_by_feel, open_signals, set_gap }

with test_tabs

fn rows(tab: BrowserTab) -> List<Text> { tab.texts(css("#report tbody tr")) }
fn tally(tab: BrowserTab) -> Text { tab.texts(css("#report > header p"))[0] }

test "by feel alone, the warning is cut short into a good scan" {
  tab = open_tab("/")
  expect tally(tab) == "10 pairs: 0 confusable, 0 close calls, 10 clear"
  go_by_feel(tab)
  expect tally(tab) == "10 pairs: 1 confusable, 2 close calls, 7 clear"
  expect tab.texts(css("#report tbody .badge.danger")) == ["Cut too soon"]
  expect tab.count(css("#report tbody .badge.success")) == 7
  expect rows(tab) == [
    "Good scan / Wrong item Cut too soon 220 ms 0 of 200 ms no buzz / strong buzz",
    "Good scan / Order complete Close call 170 ms 30 of 200 ms no buzz / strong buzz",
    "Wrong item / Order complete Close call 170 ms 30 of 200 ms no buzz / strong buzz",
    "Already scanned / Low battery Clear 60 ms 80 of 200 ms no buzz / soft buzz",
    "Good scan / Already scanned Clear 0 ms 160 of 200 ms strong buzz / soft buzz",
    "Wrong item / Already scanned Clear 0 ms 160 of 200 ms strong buzz / soft buzz",
    "Already scanned / Order complete Clear 0 ms 180 of 200 ms soft buzz / strong buzz",
    "Good scan / Low battery Clear 0 ms 200 of 200 ms strong buzz / soft buzz",
    "Wrong item / Low battery Clear 0 ms 200 of 200 ms strong buzz / soft buzz",
    "Order complete / Low battery Clear 0 ms 200 of 200 ms strong buzz / soft buzz",
  ]
}

test "slower scanning, or a different first buzz, clears that pair" {
  tab = open_tab("/")
  go_by_feel(tab)
  set_gap(tab, 300)
  expect rows(tab).has("Good scan / Wrong item Clear 220 ms 80 of 300 ms no buzz / strong buzz")
  tab.click("Undo")
  choose(tab, "Wrong item")
  tab.focus("strong buzz, 0 to 100 ms")
  tab.click(css("button", text: "soft"))
  expect rows(tab).has("Good scan / Wrong item Clear 0 ms 100 of 200 ms strong buzz / soft buzz")
}

test "a duplicate is identical, whatever its priority" {
  tab = open_tab("/")
  tab.click("Duplicate signal")
  tab.type("Priority", "Critical")
  expect rows(tab)[0] == "Good scan / Good scan 2 Identical never 0 of 200 ms none"
  expect tally(tab) == "15 pairs: 1 confusable, 0 close calls, 14 clear"
}

test "a signal that's wholly muted is pointed out" {
  tab = open_tab("/")
  tab.click("Add a signal")
  tab.click("Add a tone pulse")
  expect tab.count(css("#report .alert")) == 0
  tab.click("Earplugs")
  expect tab.texts(css("#report .alert"))
    == ["“New signal” gives nothing on an unmuted track before the next scan."]
}

test "one signal has no pairs" {
  tab = open_tab("/")
  for _ in 0..5 { tab.click("Delete signal") }
  expect tab.is_visible("A profile needs at least one signal.")
  expect tab.is_visible("Add a second signal to compare with.")
}

test "with the slowest to differ first, a pair that never does is at the top" {
  tab = open_tab("/")
  for button in ["Duplicate signal", "Distinct after", "Distinct after"] { tab.click(button) }
  expect tab.texts(css(".pair-name"))[0] == "Good scan / Good scan 2"
}

test "each figure sorts by what it means, in both directions" {
  tab = open_tab("/")
  tab.click("Duplicate signal")
  go_by_feel(tab)
  for (heading, position) in [("Distinct after", 3), ("Differs for", 4)] {
    for is_rising in [true, false] {
      tab.click(heading)
      cells = tab.texts(css("#report tbody tr:has(.pair-name) > :nth-child({position})"))
      times = cells.map(cell => match cell.cut(' ').0 {
        "never" => Int.max_value()
        figure => figure.to_int() else panic("a cell starts with its time")
      })

      expect times.size == 15
      expect times == if is_rising { times.sorted() } else { times.sorted().reversed() }
    }
  }
}

fn five_buzzes(delay: Int) -> Signal {
  buzzes = [0, 70, 140, 210, 280].map(start => (Cue.strong, start + delay, start + delay + 40))
  signal_of(buzzes, length: 400)
}

const silent = signal_of([], length: 400)

test "five buzzes that are each shifted by 5 ms are a close call" {
  tab = open_signals([("A", five_buzzes(0)), ("B", five_buzzes(5))])
  set_gap(tab, 400)
  expect rows(tab) == ["A / B Close call 0 ms 50 of 400 ms strong buzz / no buzz"]
  expect tally(tab) == "1 pair: 0 confusable, 1 close call, 0 clear"
  expect tab.texts(css(".tile strong"))[0] == "1 close call"
  expect tab.has_text(css(".explanation"), "the longest stretch is only 5 ms.")
}

test "a stretch counts only as far as the next scan" {
  a = signal_of([(:strong, 0, 10), (:strong, 160, 300)], length: 400)
  tab = open_signals([("A", a), ("B", silent)])
  expect rows(tab) == ["A / B Close call 0 ms 50 of 200 ms strong buzz / no buzz"]
  expect tab.has_text(css(".explanation"), "the longest stretch is only 40 ms.")
  set_gap(tab, 210)
  expect rows(tab) == ["A / B Clear 0 ms 60 of 210 ms strong buzz / no buzz"]
}

test "a stretch may pass from one track to another" {
  a = signal_of([(:green, 0, 30), (:high, 30, 50)], length: 400)
  tab = open_signals([("A", a), ("B", silent)])
  expect rows(tab) == ["A / B Clear 0 ms 50 of 200 ms green light / no light"]
  tab.click("Earplugs")
  expect rows(tab) == ["A / B Close call 0 ms 30 of 200 ms green light / no light"]
}
