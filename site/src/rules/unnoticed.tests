import ./helpers { by_feel, signal_of }

test "a signal goes unnoticed if its pulses are muted or late" {
  late = signal_of([(:high, 0, 80), (:soft, 200, 300)])
  expect goes_unnoticed(late, by_feel, 200)
  expect not goes_unnoticed(late, by_feel, 201)
  expect not goes_unnoticed(late, Muting {}, 200)
  expect goes_unnoticed(signal_of([]), Muting {}, 200)
}
