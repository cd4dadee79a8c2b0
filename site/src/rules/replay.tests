import ./burst { Gap, play_burst }
import ./helpers { Sketches, log_text, replayed, sketched_profile }
import ./sample { sample_profile }

// Their places in the sample.
const good = 0
const wrong = 1

// In the file's order.
fn fates_in(text: Str, signals: [Signal]) -> List<Fate> {
  replayed(text, signals).turns.sorted_by(turn => turn.scan.row).map(turn => turn.fate)
}

fn fates(scans: [(Int, Str)]) -> List<Fate> { fates_in(log_text(scans), sample_profile().signals) }

test "a lower priority is held off until the higher one's last millisecond is over" {
  expect fates([(0, "Wrong item"), (100, "Good scan"), (399, "Low battery"), (400, "Good scan")])
    == [:played(400), :dropped(wrong), :dropped(wrong), :played(none)]
}

test "scans in one millisecond are dropped for the one that's left playing" {
  expect fates([(0, "Good scan"), (0, "Already scanned"), (0, "Wrong item"), (0, "Low battery")])
    == [:dropped(wrong), :dropped(wrong), :played(none), :dropped(wrong)]
  expect fates([(0, "Already scanned"), (0, "Good scan")]) == [:dropped(good), :played(none)]
}

test "a scan that's held off is dropped for the signal that cuts in during its millisecond" {
  expect fates([(0, "Good scan"), (50, "Low battery"), (50, "Wrong item")])
    == [:played(50), :dropped(wrong), :played(none)]
}

test "scans play in order of time, however far apart" {
  expect fates([(9_000_000_000_000_000, "Good scan"), (0, "Wrong item")])
    == [:played(none), :played(9_000_000_000_000_000)]
}

test "devices don't affect each other" {
  text = "device,time,signal\nA,0,Wrong item\nB,10,Good scan\nA,20,Good scan\n,20,Good scan"
  expect fates_in(text, sample_profile().signals)
    == [:played(none), :played(none), :dropped(wrong), :played(none)]
}

test "a scan with no signal plays nothing and cuts nothing" {
  text = log_text([(0, "Good scan"), (10, "E17"), (20, "Idle"), (30, "E17"), (1000, "Good scan")])
  result = replayed(text, sample_profile().signals)
  expect result.turns.map(turn => turn.fate) == [:played(1000), :played(none)]
  expect result.silent == 1 and result.unassigned == 2
}

test "an evenly spaced log plays as the burst does" (
  sketches: Sketches,
  picks: List<u8>,
  gap: Gap,
) {
  signals = sketched_profile(sketches, gap).signals
  scanned = (picks + [0]).map(pick => signals[pick % signals.size])
  var text = "time,signal\n"
  for index, signal in scanned { text.add("{index * gap},{signal.name}\n") }
  plays = play_burst(scanned, gap)
  for index, fate in fates_in(text, signals) {
    length = scanned[index].length
    duration = if fate is :played(window) { min(window else length, length) } else { 0 }
    expect duration == plays[index].duration()
  }
}
