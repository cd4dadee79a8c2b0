// Steps that many page tests take.
import json
import test_tabs { BrowserTab, css, open_blank_tab }
import ../rules/helpers { log_text, profile_of }
import ../rules/muting { Muting }
import ../rules/profile { Profile }
import ../rules/sample { sample_profile }
import ../rules/score { Note, Pattern }
import ../rules/signal { Signal }
import ../speaker { Speaker }

pub data QuietSpeaker {}

pub QuietSpeaker is Speaker {
  fn play(self, _notes: List<Note>) {}
  fn vibrate(self, _pattern: Pattern) {}
}

// A test can't fill `:unsent` before the page opens, so this uses the area that it falls back on.
pub fn open_with(saved: Profile, muted: Muting = Muting {}) -> BrowserTab {
  tab = open_blank_tab()
  tab.store(:local, "profile", json.encode(saved))
  tab.visit("/")
  if muted.light { tab.click("Looking away") }
  if muted.tone { tab.click("Earplugs") }
  if muted.vibration { tab.click("Gloves") }
  tab
}

pub fn open_signals(signals: [(Str, Signal)]) -> BrowserTab { open_with(profile_of(signals)) }

pub fn choose(tab: BrowserTab, signal: Str) { tab.click(css("#editor [role=tab]", text: signal)) }

pub fn enter(tab: BrowserTab, field: Str, text: Str) {
  tab.type(field, text)
  tab.press("enter")
}

// Presses Tab until the target has the focus.
pub fn tab_to(tab: BrowserTab, target: Str) {
  for _ in 0..40 {
    expect tab.count(target) == 1
    if tab.is_focused(target) { return }
    tab.press("tab")
  }

  expect tab.is_focused(target)
}

pub fn signal_names(tab: BrowserTab) -> List<Text> { tab.texts(css("#editor [role=tab]")) }

// What the drawn handset is doing, as in "green light, high beep".
pub fn handset_output(tab: BrowserTab) -> Text {
  label = tab.name_of(css(".handset"))
  label.strip_prefix("Handset: ") else panic("the handset is labeled")
}

pub fn headline_color(tab: BrowserTab) -> Text {
  if tab.count(css(".headline.is-alarming")) > 0 { return "red" }
  if tab.count(css(".headline.is-doubtful")) > 0 { "amber" } else { "green" }
}

pub fn log_color(tab: BrowserTab) -> Text {
  expect tab.count(css(".log-line")) == 1
  if tab.count(css(".log-line.is-alarming")) > 0 { return "red" }
  if tab.count(css(".log-line.is-doubtful")) > 0 { "amber" } else { "green" }
}

pub fn droppable(tab: BrowserTab) -> List<Text> { tab.texts(css("#overview .droppable li")) }

pub fn muting_of(tab: BrowserTab) -> Muting {
  Muting {
    light: tab.is_checked("Looking away"),
    tone: tab.is_checked("Earplugs"),
    vibration: tab.is_checked("Gloves"),
  }
}

pub fn set_gap(tab: BrowserTab, ms: Int) { tab.type("Time between scans", "{ms}") }

// Where a time is along one of the sample's lanes, which span 700 ms.
pub fn x_of(tab: BrowserTab, ms: F64) -> F64 {
  tab.bounding_box(css("#lane-vibration")).width * ms / 700.0
}

// The times that the matching shapes cover on a timeline, as measured against its ruler.
pub fn drawn_times(tab: BrowserTab, panel: Str, shapes: Str) -> List<(Int, Int)> {
  ticks = css("{panel} .tick")
  centers = tab.bounding_boxes(ticks).map(box => box.x + box.width / 2.0)
  at = tab.texts(ticks).find("0") else panic("a ruler has a 0")
  step = tab.texts(ticks)[at + 1].to_float() else panic("a tick is a number")
  (zero, ms_per_pixel) = (centers[at], step / (centers[at + 1] - centers[at]))
  tab.bounding_boxes(css("{panel} {shapes}")).map(box => {
    (whole_ms((box.x - zero) * ms_per_pixel), whole_ms((box.x + box.width - zero) * ms_per_pixel))
  })
}

fn whole_ms(time: F64) -> Int { time.round().to_int() else panic("a time is a number") }

pub fn go_by_feel(tab: BrowserTab) {
  tab.click("Looking away")
  tab.click("Earplugs")
}

pub fn open_log(tab: BrowserTab, contents: [u8]) {
  tab.add_file("shift.csv", "text/csv", contents)
  tab.type(css("#log input[type=file]"), "shift.csv")
}

// The sample with scans 400 ms apart, where its headline is green, and a log of these scans.
pub fn open_with_log(scans: [(Int, Str)]) -> BrowserTab {
  var slower = sample_profile()
  slower.gap = 400
  tab = open_with(slower)
  open_log(tab, log_text(scans))
  tab
}

// Each row of a table, with a bar between its cells.
pub fn table_rows(tab: BrowserTab, table: Str) -> List<Text> {
  columns = tab.count(css("{table} thead th"))
  if columns == 0 { return [] }
  tab.texts(css("{table} tbody td")).chunks(columns).map(cells => cells.join("|"))
}

// The log's counts that aren't 0, as in "Good scan: 2 Dropped".
pub fn log_counts(tab: BrowserTab) -> List<Text> {
  headings = tab.texts(css("#log-counts thead th"))
  var found = List<Text>()
  for row in table_rows(tab, "#log-counts") {
    cells = row.split('|').list()
    for column in 1..cells.size {
      if cells[column] != "0" { found.push("{cells[0]}: {cells[column]} {headings[column]}") }
    }
  }

  found
}
