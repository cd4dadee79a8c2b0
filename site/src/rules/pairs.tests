import ./helpers { by_feel, one_buzz, signal_of, two_buzzes }

test "each pair is listed once, with the worst first" {
  signals = [signal_of([(:soft, 0, 100)]), one_buzz(), two_buzzes(), one_buzz()]
  verdicts = all_pairs(signals, by_feel, 200).map(pair => pair.verdict)
  expect verdicts == [:identical, :cut_short, :cut_short, :clear, :clear, :clear]
  expect all_pairs([one_buzz()], by_feel, 200) == []
}
