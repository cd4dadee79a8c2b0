import ./helpers { Sketch, painted, signal_of, sketched }

fn times(spans: [Span]) -> List<(Int, Int)> { spans.map(span => (span.start, span.end)) }

test "muting a track hides the differences on it" {
  good = signal_of([(:green, 0, 10), (:high, 20, 30), (:strong, 40, 50)])
  bad = signal_of([(:red, 0, 10), (:low, 20, 30), (:strong, 40, 90)])
  expect times(differences(good, bad, Muting {})) == [(0, 10), (20, 30), (50, 90)]
  expect times(differences(good, bad, Muting { light: true })) == [(20, 30), (50, 90)]
  expect times(differences(good, bad, Muting { tone: true, vibration: true })) == [(0, 10)]
}

test "two pulses that touch are the same as one, and silence at the end isn't a difference" {
  whole = signal_of([(:soft, 0, 100)])
  halves = signal_of([(:soft, 50, 100), (:soft, 0, 50)], length: 900)
  expect differences(whole, halves, Muting {}) == []
}

test "two signals' differences are those that a look at every millisecond finds" (
  left: Sketch,
  right: Sketch,
  muting: Muting,
) {
  (a, b) = (sketched(left), sketched(right))
  spans = differences(a, b, muting)
  heard = Track.all.filter(track => not muting.mutes(track))
  rows = heard.map(track => (painted(a, track, 30), painted(b, track, 30)))
  for time in 0..30 {
    differs = rows.any(((of_a, of_b)) => of_a[time] != of_b[time])
    expect spans.any(span => span.start <= time < span.end) == differs
  }
}
