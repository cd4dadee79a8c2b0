import ./sample { sample_profile }

test "a copy gets its own name, even if the original's is as long as can be" {
  var edited = sample_profile()
  long = Signal(0, "é".repeat(24), :low, 100)
  for model in [edited.signals[0], edited.signals[0], long, long] { _ = edited.add_signal(model) }
  names = edited.signals[5..].map(signal => "{signal.name}")
  expect names == ["Good scan 2", "Good scan 3", "é".repeat(24), "é".repeat(21) + " 2"]
}

test "a signal can't take another's name" {
  var edited = sample_profile(), renamed = copy sample_profile().signals[1]
  renamed.name = "Good scan"
  expect edited.update_signal(renamed) fails ProfileMisfit.name_taken
  renamed.name = "Wrong bin"
  edited.update_signal(renamed)
  expect edited.signals[1].name == "Wrong bin"
}

test "a copy's name doesn't read like one that's there" {
  var edited = sample_profile()
  for name in ["good  scan 2", "Good scan"] { _ = edited.add_signal(Signal(0, name, :low, 100)) }
  expect edited.signals[6].name == "Good scan 3"
}

test "a signal may respell its own name" {
  var edited = sample_profile(), renamed = copy sample_profile().signals[0]
  renamed.name = "GOOD SCAN"
  edited.update_signal(renamed)
  expect edited.signals[0].name == "GOOD SCAN"
}

test "a file with names that read alike still opens, and its signals can be edited" {
  var edited =
    json.decode<Profile>(json.encode(sample_profile()).replace("Good scan", "wrong item"))
  var changed = copy edited.signals[0]
  changed.priority = :critical
  edited.update_signal(changed)
  expect edited.signals[0].priority == :critical
}

test "a signal takes its scans with it, and the last signal stays" {
  var edited = sample_profile()
  edited.remove_signal(1)
  expect edited.scans.map(scan => scan.signal_id) == [3, 2, 2, 4]
  for id in 2..=4 { edited.remove_signal(id) }
  expect edited.remove_signal(5) fails ProfileMisfit.last_signal
}

test "a scan moves before another, or to the end" {
  var edited = sample_profile()
  edited.move_scan(1, 4)
  edited.move_scan(2, none)
  expect edited.scans.map(scan => scan.id) == [3, 1, 4, 5, 6, 7, 2]
}

test "a profile holds 12 signals and 16 scans" {
  var edited = sample_profile()
  for _ in 5..12 { _ = edited.add_signal(sample_profile().signals[0]) }
  for _ in 7..16 { edited.add_scan(1) }
  expect edited.add_signal(sample_profile().signals[0]) fails ProfileMisfit.too_many_signals
  expect edited.add_scan(1) fails ProfileMisfit.too_many_scans
}

test "a file reads back, unless it has been made to break a rule" {
  text = json.encode(sample_profile())
  expect json.try_decode<Profile>(text) == sample_profile()
  (from, to) = each(
    (`"signal_id":4`, `"signal_id":9`),
    (`"id":2,"name"`, `"id":1,"name"`),
    ("Low battery", "Good scan"),
    (`"gap":200`, `"gap":0`),
  )
  expect json.try_decode<Profile>(text.replace(from, to)) is none
}
