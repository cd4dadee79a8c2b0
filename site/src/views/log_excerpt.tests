import test_tabs { BrowserTab, css, wait }
import ../rules/helpers { log_text }
import ../speaker { Speaker }
import ./steps { QuietSpeaker, drawn_times, go_by_feel, handset_output, open_log, open_with_log }

with test_tabs, Speaker = QuietSpeaker {}

const scans: List<(Int, Str)> = [
  (1900, "Wrong item"), (2100, "Good scan"), (3000, "Wrong item"), (3220, "Wrong item"),
  (9000, "E17"),
]

fn caption(tab: BrowserTab) -> List<Text> {
  tab.texts(css("#excerpt h3, #excerpt .badge, #excerpt .explanation"))
}

test "a chosen scan is drawn with its device's second before and after" {
  tab = open_with_log(scans)
  go_by_feel(tab)
  expect caption(tab) == []
  tab.click("Row 4")
  expect caption(tab) == [
    "Row 4: Wrong item",
    "Confusable",
    "Scanned at 3000. It matches “Good scan” throughout its window of 220 ms.",
  ]
  expect tab.texts(css("#excerpt .tick"))[..6] == ["-1000", "-800", "-600", "-400", "-200", "0"]
  expect tab.texts(css("#log-list [aria-current=true]")) == ["Row 4"]
  expect drawn_times(tab, "#excerpt", ".cue-strong")
    == [(-880, -700), (0, 100), (220, 320), (440, 620)]
  expect drawn_times(tab, "#excerpt", ".this-scan") == [(0, 220)]
  expect drawn_times(tab, "#excerpt", ".scan-mark:not(.is-dropped)").map(it => it.0) == [0, 220]
  expect drawn_times(tab, "#excerpt", ".scan-mark.is-dropped").map(it => it.0) == [-900]
}

test "the excerpt plays on the handset and the speaker, from partway through a signal" {
  tab = open_with_log(scans)
  go_by_feel(tab)
  for button in ["Row 4", "Play these scans"] { tab.click(button) }
  for (pause, output) in [
    (60ms, "still"),
    (140ms, "strong buzz"),
    (500ms, "still"),
    (360ms, "strong buzz"),
  ] {
    wait(pause)
    expect handset_output(tab) == output
  }

  expect Speaker.play.calls[0].args.notes.map(note => (note.start, note.end))
    == [(120, 300), (1000, 1100), (1220, 1320), (1440, 1620)]
  wait(1s)
  expect tab.is_visible("Play these scans")
}

test "the playback stops once it's no longer what's drawn" {
  tab = open_with_log(scans)
  go_by_feel(tab)
  for button in ["Row 4", "Play these scans"] { tab.click(button) }
  wait(200ms)
  tab.click("Earplugs")
  expect handset_output(tab) == "low beep, strong buzz"
  tab.click(each("Stop the scans", "Row 3", "Close the log"))
  expect handset_output(tab) == "still" and tab.count(css(".playhead")) == 0
}

test "the chosen scan follows edits, and goes with its log" {
  tab = open_with_log(scans)
  tab.click("Row 3")
  expect caption(tab)[2] == "Scanned at 2100. It never played, since “Wrong item” did."
  tab.type("Priority", "High")
  expect caption(tab)[..2] == ["Row 3: Good scan", "Clear"]
  tab.click("Delete signal")
  expect caption(tab) == []
  tab.click("Undo")
  expect caption(tab).size == 3
  open_log(tab, log_text(scans))
  expect caption(tab) == []
}

test "on a narrow screen, the panel fits, and a chosen scan comes into view" {
  set_time_limit(120s)
  tab = open_with_log(scans)
  tab.resize(each(320, 375, 700, 1000), 700)
  long = "W".repeat(80)
  rows = List.filled_by(30, row => "2027-01-08T06:00:00.250Z,Wrong item,{long}\n0,{long}{row},\n")
  open_log(tab, "time,signal,device\n{rows.join("")}")
  tab.click("Row 20")
  box = tab.bounding_box(css("#excerpt"))
  expect box.y >= 0.0 and box.y + box.height < 701.0 and tab.is_focused(css("#excerpt"))
  expect tab.bounding_box(css("#log-counts")).height < 350.0
  expect not tab.overflows_horizontally(css("html, #log, #log-names, #log-counts, #log-list"))
}
