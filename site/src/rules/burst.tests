import ./helpers { signal_of }
import ./signal { Priority }

fn times(scans: [(Priority, Int)], gap: Gap) -> List<(Int, Int)> {
  signals = scans.map(((priority, length)) => signal_of([], length: length, priority: priority))
  play_burst(signals, gap).map(play => (play.start, play.end))
}

test "a higher or an equal priority cuts in" {
  expect times([(:low, 300), (:high, 300), (:high, 300)], 100) == [(0, 100), (100, 200), (200, 500)]
}

test "a lower priority is dropped until the higher one is over" {
  scans = [(Priority.critical, 300), (:low, 50), (:high, 50), (:low, 50)]
  expect times(scans, 100) == [(0, 300), (100, 100), (200, 200), (300, 350)]
}

test "a dropped signal doesn't shield the one that's playing" {
  expect times([(:high, 900), (:low, 900), (:high, 50)], 100) == [(0, 200), (100, 100), (200, 250)]
}

test "a signal that was cut off no longer holds others back" {
  expect times([(:high, 900), (:high, 50), (:low, 50)], 100) == [(0, 100), (100, 150), (200, 250)]
}

test "each priority outranks the one before it" {
  rank = each(1..4)
  scans = [(Priority.all[rank], 200), (Priority.all[rank - 1], 200)]
  expect times(scans, 100) == [(0, 200), (100, 100)]
}

test "the new signal is playing at the very moment that it cuts in" {
  plays = play_burst([signal_of([], length: 300), signal_of([], length: 50)], 100)
  starts = [-1, 0, 99, 100, 149, 150].map(time => playing_at(plays, time)?.start)
  expect starts == [none, 0, 0, 100, 100, none]
}

expect times([], 100) == []
