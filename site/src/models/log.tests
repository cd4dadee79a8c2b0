// All that the page reports of a log, against a plain model that plays each device a millisecond at
// a time. The model is written from README.md, and mustn't call the log's own rules.
import test_tabs { css }
import ../rules/helpers { Sketches, sketched_profile }
import ../rules/muting { Muting }
import ../rules/profile { Profile }
import ../rules/sample { sample_profile }
import ../rules/signal { Signal }
import ../views/steps { log_color, log_counts, muting_of, open_log, open_with }
import ./senses { Sensed, nothing, sensed, tiles }

with test_tabs

// Every signal here is over by then.
const horizon = 600
const results: List<Text> = ["Dropped", "Confusable", "Unnoticed", "Close call", "Clear"]

// `signal` is none for a name that's unassigned.
data PlainScan { row: Int, device: Text, time: Int, signal: Int? }

data PlainResult { scan: PlainScan, signal: Int, result: Text, window: Text, other: Text }

// For each millisecond, the scan whose signal was the last to start on the device.
fn latest_scans(scans: [PlainScan], device: Str, signals: [Signal]) -> List<PlainScan?> {
  var latest: PlainScan? = none, left = 0, rank = 0, found = List<PlainScan?>()
  for now in 0..=(scans.map(scan => scan.time).max() else 0) {
    for scan in scans {
      if scan.device != device or scan.time != now { continue }
      signal = signals[scan.signal else continue]
      if left > 0 and rank > signal.priority.rank { continue }
      (latest, left, rank) = (scan, signal.length, signal.priority.rank)
    }

    found.push(latest)
    left -= 1
  }

  found
}

fn played_result(own: Int, window: Int, given: [List<Sensed>]) -> (Text, Int?) {
  // Each other signal, with an x for each millisecond in which it differs.
  var marks = List<(Int, Text)>()
  for other in 0..given.size {
    if other == own { continue }
    differs =
      List.filled_by(window, time => if given[own][time] == given[other][time] { "." } else { "x" })
    marks.push((other, differs.join("")))
  }

  if marks.first_where(it => not it.1.contains("x")) is some(it) { return ("Confusable", it.0) }
  if given[own][..window].all(it => it == nothing) { return ("Unnoticed", none) }
  if marks.first_where(it => not it.1.contains("x".repeat(50))) is some(it) {
    return ("Close call", it.0)
  }

  ("Clear", none)
}

fn plain_results(scans: [PlainScan], signals: [Signal], muted: Muting) -> List<PlainResult> {
  given = signals.map(signal => sensed(signal, muted, horizon))
  var found = List<PlainResult>()
  for device in ["A", "B"] {
    latest = latest_scans(scans, device, signals)
    for scan in scans.filter(it => it.device == device) {
      signal = scan.signal else continue
      held = latest.count(it => it == scan)
      is_last = latest[latest.size - 1] == scan
      (result, other) = if held == 0 {
        ("{results[0]}", latest[scan.time]?.signal)
      } else {
        played_result(signal, if is_last { horizon } else { min(held, horizon) }, given)
      }

      window = if held == 0 { "" } else if is_last { "no limit" } else { "{held}" }
      name = if other is some(place) { "{signals[place].name}" } else { "" }
      found.push(PlainResult { scan, signal, result, window, other: name })
    }
  }

  found
}

fn plain_line(scans: [PlainScan], signals: [Signal], present: Muting) -> (Text, Muting) {
  mutings = [present] + tiles.map(((_, muted)) => muted)
  tried = mutings.map(muted => (muted, plain_results(scans, signals, muted)))
  for (muted, found) in tried {
    if found.any(it => {
      it.result == "Confusable"
        or (it.result == "Dropped" and signals[it.signal].priority.rank >= 3)
    }) {
      return ("red", muted)
    }
  }

  for (muted, found) in tried {
    if found.any(it => it.result is "Unnoticed" | "Close call") { return ("amber", muted) }
  }

  (if scans.any(scan => scan.signal is none) { "amber" } else { "green" }, present)
}

// Times are few, and at most 1 ms past a step, so that scans often tie or meet a pulse's end.
type Steps = Int where 0 <= it <= 40
type Picks = List<(Bool, Steps, Bool, u8)> where 1 <= it.size <= 10

fn expect_log(saved: Profile, picks: Picks, step_ms: Int, present: Muting) {
  signals = saved.signals
  var scans = List<PlainScan>(), text = "device,time,signal\n"
  for index, (is_first_device, steps, is_late, pick) in picks {
    scan = PlainScan {
      row: index + 2,
      device: if is_first_device { "A" } else { "B" },
      time: steps * step_ms + if is_late { 1 } else { 0 },
      signal: if pick % 7 == 6 { none } else { Int(pick) % signals.size },
    }

    name = if scan.signal is some(place) { "{signals[place].name}" } else { "E17" }
    text.add("{scan.device},{scan.time},{name}\n")
    scans.push(scan)
  }

  tab = open_with(saved, present)
  open_log(tab, text)
  found = plain_results(scans, signals, present)
  var counts = List<Text>()
  for place in 0..signals.size {
    for result in results {
      count = found.count(it => it.signal == place and it.result == result)
      if count > 0 { counts.push("{signals[place].name}: {count} {result}") }
    }
  }

  expect log_counts(tab) == counts

  var lines = List<Text>()
  for rank in [4, 3, 2, 1] {
    for result in results[..4] {
      for it in found.sorted_by(it => it.scan.row) {
        if signals[it.signal].priority.rank != rank or it.result != result { continue }
        PlainScan { row, device, time, .. } = it.scan
        lines.push(
          "{row},{device},{time},{signals[it.signal].name},{result},{it.window},{it.other}"
        )
      }
    }
  }

  tab.click("Download the list")
  expect tab.downloads()[0].text().lines()[1..].join("\n") == lines.join("\n")

  (color, muted) = plain_line(scans, signals, present)
  expect log_color(tab) == color
  if color != "green" { tab.click(css(".log-line button")) }
  expect muting_of(tab) == muted
}

test "the page reports of a log what the model finds" (
  sketches: Sketches,
  picks: Picks,
  muted: Muting,
) {
  set_time_limit(120s)
  expect_log(sketched_profile(sketches, 200), picks, 10, muted)
}

// Most sketches have a pair that's confusable in any window, which leaves the line red.
test "the page reports of a log what the model finds, with the sample's signals" (
  picks: Picks,
  muted: Muting,
) {
  set_time_limit(120s)
  expect_log(sample_profile(), picks, 60, muted)
}
