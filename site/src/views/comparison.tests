import test_tabs { BrowserTab, css, open_tab, wait }
import ./steps { drawn_times, go_by_feel, handset_output }

with test_tabs

fn words(tab: BrowserTab) -> List<Text> { tab.texts(css("#comparison h3, .explanation")) }

test "the worst pair is drawn with just its unmuted tracks" {
  tab = open_tab("/")
  go_by_feel(tab)
  expect words(tab) == [
    "Good scan / Wrong item",
    "They match for 220 ms, and the next scan can come at 200 ms. Make them differ sooner.",
  ]
  expect drawn_times(tab, "#comparison", ".pulse") == [(0, 100), (0, 100), (220, 400)]
  expect drawn_times(tab, "#comparison", ".difference") == [(220, 400)]
  expect drawn_times(tab, "#comparison", ".next-scan") == [(200, 450)]
}

test "another pair can be chosen, and is let go if a signal is deleted" {
  tab = open_tab("/")
  go_by_feel(tab)
  tab.click("Good scan / Order complete")
  expect words(tab)[1]
    == "They part at 170 ms, and differ for 30 ms before the next scan, "
      + "but the longest stretch is only 30 ms. Under 50 ms is easy to miss."
  tab.click("Already scanned / Low battery")
  expect words(tab)[1] == "They part at 60 ms, and differ for 80 ms before the next scan."
  tab.click("Edit Low battery")
  expect tab.value("Name") == "Low battery"
  tab.click("Delete signal")
  expect words(tab)[0] == "Good scan / Wrong item"
}

test "a signal that's played here stops at the next scan" {
  tab = open_tab("/")
  go_by_feel(tab)
  tab.click("Play Wrong item up to the next scan")
  wait(50ms)
  expect handset_output(tab) == "strong buzz"
  wait(250ms)
  expect handset_output(tab) == "still"
}
