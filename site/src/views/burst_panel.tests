import test_tabs { BrowserTab, css, open_tab, role, wait }
import ../rules/helpers { Sketches, SmallMs, sketched_profile }
import ../rules/muting { Muting }
import ../rules/signal { Priority, Signal }
import ./steps { choose, drawn_times, open_with, set_gap }

with test_tabs

fn fates(tab: BrowserTab) -> List<Text> { tab.texts(css(".scan .fate")) }
fn headline(tab: BrowserTab) -> Text { tab.texts(css("#burst header p"))[0] }

test "each scan says what becomes of its signal" {
  tab = open_tab("/")
  (whole, cut) = ("Plays in full", "Cut at 200 ms")
  expect fates(tab) == [whole, cut, whole, cut, whole, "Dropped", whole]
  expect headline(tab) == "7 scans: 2 cut off, 1 dropped"
  set_gap(tab, 400)
  expect headline(tab) == "7 scans: 0 cut off, 0 dropped"
}

// A plain model of a scanner, which goes a millisecond at a time.
fn plain_fates(scanned: [Signal], gap: Int) -> List<Text> {
  if scanned.is_empty() { return [] }
  order: List<Priority> = [:low, :normal, :high, :critical]
  ranks = scanned.map(it => order.find(it.priority) else panic("each priority is listed"))
  var played = List.filled(scanned.size, 0), current = 0
  for time in 0..scanned.size * gap + 3000 {
    scan = time / gap
    if time % gap == 0 and scan < scanned.size {
      is_busy = played[current] < scanned[current].length
      if not is_busy or ranks[scan] >= ranks[current] { current = scan }
    }

    if played[current] < scanned[current].length { played[current] += 1 }
  }

  List.filled_by(scanned.size, i => match played[i] {
    0 => "Dropped"
    ms if ms == scanned[i].length => "Plays in full"
    ms => "Cut at {ms} ms"
  })
}

type Picks = List<SmallMs> where it.size <= 16

test "any burst fares as the model says" (sketches: Sketches, picks: Picks, tens: SmallMs) {
  set_time_limit(120s)
  var saved = sketched_profile(sketches, 50 + tens * 10)
  scanned = picks.map(pick => saved.signals[pick % saved.signals.size])
  for called in scanned { saved.add_scan(called.id) }
  tab = open_with(saved)
  expect tab.texts(css(".scan strong")) == scanned.map(called => "{called.name}")
  expect fates(tab) == plain_fates(scanned, saved.gap)
}

test "the overview lists just the signals that the model can drop" (
  sketches: Sketches,
  picks: Picks,
  tens: SmallMs,
  muted: Muting,
) {
  set_time_limit(120s)
  var saved = sketched_profile(sketches, 50 + tens * 10)
  for pick in picks { saved.add_scan(saved.signals[pick % saved.signals.size].id) }
  longest_first = saved.signals.sorted_by(it => -it.length)
  listed = saved.signals.filter_map(next => {
    holder = try longest_first.first_where(it => plain_fates([it, next], saved.gap)[1] == "Dropped")
    some("{next.name}, held off by {holder.name}")
  })

  expect open_with(saved, muted: muted).texts(css("#overview .droppable li")) == listed
}

test "the lanes have only what gets played" {
  tab = open_tab("/")
  expect drawn_times(tab, "#burst", "#burst-light .pulse")
    == [(0, 150), (200, 320), (400, 550), (600, 800), (800, 1200), (1200, 1700)]
  expect drawn_times(tab, "#burst", ".cue-low") == [(600, 760), (800, 960), (1020, 1180)]
  expect drawn_times(tab, "#burst", ".scan-mark.is-cut_off") == [(200, 400), (600, 800)]
}

test "a warning whose priority is lowered gets cut off by the good scan" {
  tab = open_tab("/")
  choose(tab, "Wrong item")
  tab.type("Priority", "Low")
  expect fates(tab)[4..6] == ["Cut at 200 ms", "Plays in full"]
}

test "scans are removed, added and put in order" {
  tab = open_tab("/")
  for _ in 0..7 { tab.click("Remove scan 1") }
  expect headline(tab).starts_with("Add some scans") and tab.is_disabled("Play the burst")
  for name in ["Wrong item", "Low battery"] {
    tab.click("Add a scan")
    tab.click(role(:menuitem, name))
  }

  expect fates(tab) == ["Plays in full", "Dropped"]
  tab.drag(css(".scan strong", text: "Low battery"), css(".scan-number", text: "1"))
  expect tab.texts(css(".scan strong")) == ["Low battery", "Wrong item"]
  expect fates(tab) == ["Cut at 200 ms", "Plays in full"]
}

test "the playhead and the lit card follow the playback" {
  tab = open_tab("/")
  tab.click("Play the burst")
  wait(900ms)
  expect tab.texts(css(".is-playing .scan-number")) == ["5"]

  // Playback starts at the first frame, and is drawn as of the latest, so it's up to two behind.
  expect 866 <= drawn_times(tab, "#burst", ".playhead")[0].0 <= 900
}
