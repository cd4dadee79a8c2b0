import ./helpers { signal_of }

const by_feel = Muting { light: true, tone: true }

fn one_buzz() -> Signal { signal_of([(:high, 0, 80), (:strong, 0, 100)]) }

fn two_buzzes() -> Signal {
  signal_of([(:low, 0, 80), (:strong, 0, 100), (:strong, 200, 300)])
}

test "the verdict improves as the scans slow down" {
  pairs = [199, 200, 201, 249, 250, 900].map(gap => judge(one_buzz(), two_buzzes(), by_feel, gap))
  expect pairs.map(pair => pair.verdict) == [:cut_short, :cut_short, :close, :close, :clear, :clear]
  expect pairs.map(pair => pair.differing_ms) == [0, 0, 1, 49, 50, 100]
  expect pairs.all(pair => pair.distinct_at == 200)
}

test "with every track muted, any two signals are identical" {
  pair = judge(one_buzz(), two_buzzes(), by_feel.toggled(:vibration), 1500)
  expect pair.verdict == :identical and pair.distinct_at is none
}

test "each pair is listed once, with the worst first" {
  signals = [signal_of([(:soft, 0, 100)]), one_buzz(), two_buzzes(), one_buzz()]
  verdicts = all_pairs(signals, by_feel, 200).map(pair => pair.verdict)
  expect verdicts == [:identical, :cut_short, :cut_short, :clear, :clear, :clear]
  expect all_pairs([one_buzz()], by_feel, 200) == []
}

test "a signal goes unnoticed if its pulses are muted or late" {
  late = signal_of([(:high, 0, 80), (:soft, 200, 300)])
  expect goes_unnoticed(late, by_feel, 200)
  expect not goes_unnoticed(late, by_feel, 201)
  expect not goes_unnoticed(late, Muting {}, 200)
  expect goes_unnoticed(signal_of([]), Muting {}, 200)
}
