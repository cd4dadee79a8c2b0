// What a device plays in the second before one of a log's scans, and in the second after.
import ./burst { Play }
import ./pulse { Pulse, Track }
import ./replay { Fate, Replay }
import ./scan_log { LogScan }

// An excerpt's times count from its start, so this is also when its own scan comes.
pub const reach_ms = 1000
pub const excerpt_ms = 2 * reach_ms

// For how long a scan has its device, up to `limit`.
pub fn time_held(fate: Fate, limit: Int) -> Int {
  if fate is :played(window) { min(window else limit, limit) } else { 0 }
}

// A signal that was already playing has a start below 0. A millisecond may have thousands of scans,
// so it gets just one play, which is that of any signal that starts in it.
pub fn plays_around(replay: Replay, center: LogScan) -> List<Play> {
  var plays = List<Play>()
  for turn in replay.turns {
    if turn.scan.device != center.device { continue }
    signal = replay.signals[turn.signal]
    start = turn.scan.time - center.time + reach_ms
    end = start + time_held(turn.fate, signal.length)
    is_in_view = start < excerpt_ms and (start >= 0 or end > 0)
    if is_in_view and plays.last()?.start != start {
      plays.push(Play { signal, start, end: min(end, excerpt_ms) })
    }
  }

  plays
}

// This is 2 or 3 pixels on the widest screen. Scans that come every millisecond would take seconds
// to draw, so a sliver or a mark that starts this soon after the last is left out.
const crowded_ms = 5

// As much of a track's pulses as falls within the excerpt, in its own times.
pub fn pulses_on(track: Track, plays: [Play]) -> List<Pulse> {
  var drawn = List<Pulse>()
  for play in plays {
    for it in play.pulses().filter(it => it.cue.track == track).sorted_by(it => it.start) {
      (start, end) = (max(play.start + it.start, 0), play.start + it.end)
      pulse = Pulse.between(it.cue, start, end) else continue
      is_crowded = drawn.last() is some(last) and end - last.start <= crowded_ms
      if not is_crowded { drawn.push(pulse) }
    }
  }

  drawn
}

// When the scans come that are dropped, or else those that play.
pub fn marks(plays: [Play], are_dropped: Bool) -> List<Int> {
  var times = List<Int>()
  for play in plays {
    if play.start < 0 or (play.outcome() == :dropped) != are_dropped { continue }
    if times.last() is not some(last) or play.start - last >= crowded_ms { times.push(play.start) }
  }

  times
}
