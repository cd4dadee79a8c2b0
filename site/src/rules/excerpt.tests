import ./helpers { log_text, replayed }
import ./sample { sample_profile }

fn around(row: Int, text: Str) -> List<Play> {
  replay = replayed(text, sample_profile().signals)
  turn = replay.turns.first_where(it => it.scan.row == row) else panic("the row has a turn")
  plays_around(replay, turn.scan)
}

fn times(plays: [Play]) -> List<(Int, Int)> { plays.map(play => (play.start, play.end)) }

test "signals are clipped at both ends of an excerpt" {
  plays = around(4, log_text([
    (3000, "Good scan"), (3900, "Wrong item"), (5000, "Good scan"), (5950, "Wrong item"),
    (6000, "Wrong item"),
  ]))
  expect times(plays) == [(-100, 300), (1000, 1150), (1950, 2000)]
  expect pulses_on(:vibration, plays).map(it => (it.start, it.end))
    == [(120, 300), (1000, 1100), (1950, 2000)]
}

test "an excerpt has only its own device, and marks a scan that's dropped" {
  text = "time,signal,device\n0,Wrong item,A\n50,Wrong item,B\n100,Good scan,A\n300,Wrong item,A"
  expect times(around(4, text)) == [(900, 1200), (1000, 1000), (1200, 1600)]
}

test "many scans in one millisecond make one play, which is the one that's heard" {
  plays = around(2, "time,signal\n" + "0,Good scan\n0,Wrong item\n0,Low battery\n".repeat(100))
  expect times(plays) == [(1000, 1400)] and plays[0].signal.name == "Wrong item"
}

test "a scan every millisecond plays in full, and is drawn thinned, with its long pulses" {
  var text = "time,signal\n"
  for time in 0..3000 {
    text.add("{time},{if time == 1501 { "Wrong item" } else { "Good scan" }}\n")
  }

  plays = around(1502, text)
  expect plays.size == 2000
  lights = pulses_on(:light, plays)
  expect lights.size == 322 and lights.has(Pulse { cue: :red, start: 1001, end: 1401 })
  expect marks(plays, false).size == 321 and marks(plays, true).size == 80
}
