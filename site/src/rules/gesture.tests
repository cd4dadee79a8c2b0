import ./helpers { signal_of }

fn beeps() -> Signal {
  signal_of([(:low, 0, 55), (:low, 100, 200), (:high, 300, 400), (:red, 230, 240)])
}

fn drag_middle(grip: Grip, by_ms: Int) -> (Int, Int) {
  moved = dragged(beeps(), beeps().pulses[1], grip, by_ms)
  (moved.start, moved.end)
}

test "a drag goes in steps, and stops at a neighbor on its own track" {
  expect [4, 26, -900, 900].map(ms => drag_middle(:whole, ms))
    == [(100, 200), (130, 230), (55, 155), (200, 300)]
  expect [-900, 900].map(ms => drag_middle(:start, ms)) == [(55, 200), (190, 200)]
  expect [-900, 900].map(ms => drag_middle(:end, ms)) == [(100, 110), (100, 300)]
}

test "a stroke fills no more than the space that it began in" {
  expect drawn(beeps(), :tone, 252, 900) == Pulse { cue: :middle, start: 250, end: 300 }
  expect drawn(beeps(), :tone, 252, -50) == Pulse { cue: :middle, start: 200, end: 250 }
  expect drawn(beeps(), :tone, 254, 256) is none
  expect drawn(beeps(), :tone, 3100, 3300) is none
}

test "an added pulse follows the last on its track" {
  expect appended(beeps(), :tone) == Pulse { cue: :high, start: 440, end: 520 }
  expect appended(beeps(), :vibration) == Pulse { cue: :strong, start: 0, end: 80 }
}

test "with no room to follow the last pulse, an added one takes the first space" {
  expect appended(signal_of([(:red, 0, 2960)]), :light)
    == Pulse { cue: :red, start: 2960, end: 3000 }
  expect appended(signal_of([(:red, 30, 3000)]), :light) == Pulse { cue: :red, start: 0, end: 30 }
  expect appended(signal_of([(:red, 0, 3000)]), :light) is none
}
