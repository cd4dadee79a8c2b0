import ./helpers { by_feel, one_buzz, two_buzzes }

test "the verdict improves as the scans slow down" {
  pairs = [199, 200, 201, 249, 250, 900].map(gap => judge(one_buzz(), two_buzzes(), by_feel, gap))
  expect pairs.map(pair => pair.verdict) == [:cut_short, :cut_short, :close, :close, :clear, :clear]
  expect pairs.map(pair => pair.differing_ms) == [0, 0, 1, 49, 50, 100]
  expect pairs.all(pair => pair.distinct_at == 200)
}

test "with every track muted, any two signals are identical" {
  pair = judge(one_buzz(), two_buzzes(), by_feel.toggled(:vibration), 1500)
  expect pair.verdict == :identical and pair.distinct_at is none
}
