import ./helpers { by_feel, good_and_wrong, log_text, profile_of, replayed, signal_of }
import ./sample { sample_profile }

// The result of a scan whose window lasts this long, and the other signal's name.
fn judged(name: Str, window: Window, signals: [Signal], muting: Muting) -> (ScanResult, Text?) {
  var scans: List<(Int, Str)> = [(0, name)]
  if window is some(ms) { scans.push((ms, name)) }
  finding = judge_log(replayed(log_text(scans), signals), muting)[0]
  (finding.result, finding.other.map(place => "{signals[place].name}"))
}

test "a window is confusable until the signals part, and close for 49 ms more" {
  signals = sample_profile().signals
  expect judged("Wrong item", 220, signals, by_feel) == (:confusable, "Good scan")
  expect judged("Wrong item", each(221, 269), signals, by_feel) == (:close, "Good scan")
  expect judged("Wrong item", each(some(270), none), signals, by_feel) == (:clear, none)
}

test "the first signal in the list is named, and a confusable one before a close one" {
  signals = sample_profile().signals
  expect judged("Good scan", 170, signals, by_feel) == (:confusable, "Wrong item")
  expect judged("Good scan", 100, signals, Muting { tone: true }) == (:confusable, "Order complete")
  expect judged("Low battery", 49, signals, Muting {}) == (:close, "Good scan")
}

test "a window goes on after its signal has ended" {
  signals = sample_profile().signals
  expect judged("Good scan", 220, signals, by_feel) == (:confusable, "Wrong item")
  expect judged("Good scan", 270, signals, by_feel) == (:clear, none)
}

test "a window with no limit is still confusable or close, if the signals are" {
  expect judged("Good scan", none, good_and_wrong(100).signals, by_feel)
    == (:confusable, "Wrong item")
  expect judged("Good scan", none, good_and_wrong(149).signals, by_feel) == (:close, "Wrong item")
}

test "a signal is unnoticed until its first unmuted pulse, unless another is as silent" {
  late = ("Late", signal_of([(:green, 0, 10), (:soft, 2990, 3000)]))
  lone = profile_of([late]).signals
  expect judged("Late", 2990, lone, by_feel) == (:unnoticed, none)
  expect judged("Late", each(some(2991), none), lone, by_feel) == (:clear, none)
  expect judged("Late", 2990, profile_of([late, ("Dark", signal_of([]))]).signals, by_feel)
    == (:confusable, "Dark")
}

test "a dropped scan names the signal that played, whatever is muted" {
  replay = replayed(log_text([(0, "Wrong item"), (1, "Good scan")]), sample_profile().signals)
  finding = judge_log(replay, Muting { light: true, tone: true, vibration: true })[1]
  expect finding.result == :dropped and finding.other == 1
}
