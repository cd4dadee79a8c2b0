// How a scanner answers a burst of scans. It gives one signal at a time. A scan cuts off the signal
// that's playing unless that one has a higher priority, in which case the scan's own is dropped.
import ./pulse { Pulse }
import ./signal { Signal }

pub const min_gap = 50
pub const max_gap = 1500

// The time from one scan to the next.
pub type Gap = Int where min_gap <= it <= max_gap

// One scan's signal, and when it plays. If it's dropped, it ends as it starts.
pub data Play { signal: Signal, start: Int, end: Int }

pub type Outcome = whole | cut_off | dropped

pub fn Play.duration(self) -> Int { @end - @start }

pub fn Play.outcome(self) -> Outcome {
  claim (result == :dropped) == (@end == @start)
  claim (result == :whole) == (@end >= @start + @signal.length)

  if @duration() == 0 { :dropped } else if @duration() < @signal.length { :cut_off } else { :whole }
}

fn Play.outranks(self, other: Play) -> Bool { @signal.priority.rank > other.signal.priority.rank }

spec fn answers_scan(play: Play, signal: Signal, start: Int, gap: Int) -> Bool {
  play.signal == signal
    and play.start == start
    and (play.end == start or start + min(gap, signal.length) <= play.end <= start + signal.length)
}

// Nothing starts to play until everything before it has stopped.
spec fn take_turns(plays: [Play]) -> Bool {
  every later in 0..plays.size {
    every earlier in 0..later {
      plays[later].outcome() == :dropped or plays[earlier].end <= plays[later].start
    }
  }
}

// A signal stops early only where one of the same or a higher priority takes over.
spec fn cuts_are_fair(plays: [Play]) -> Bool {
  every play in plays {
    if play.outcome() == :cut_off {
      any next in plays {
        next.start == play.end
          and next.outcome() != :dropped
          and next.signal.priority.rank >= play.signal.priority.rank
      }
    }
  }
}

// A signal is dropped only while one of a higher priority is playing.
spec fn drops_are_fair(plays: [Play]) -> Bool {
  every play in plays {
    if play.outcome() == :dropped {
      any other in plays {
        other.start < play.start < other.end
          and other.signal.priority.rank > play.signal.priority.rank
      }
    }
  }
}

// Returns a play for each scan, given the signal that each one calls for.
pub fn play_burst(signals: [Signal], gap: Gap) -> List<Play> {
  claim result.size == signals.size
  claim every i in 0..result.size { answers_scan(result[i], signals[i], i * gap, gap) }
  claim take_turns(result)
  claim cuts_are_fair(result)
  claim drops_are_fair(result)

  // The harm to rule out: a warning that outranks everything else in the burst is lost or clipped.
  claim every i in 0..result.size {
    if (every j in 0..result.size {
      j == i or signals[j].priority.rank < signals[i].priority.rank
    }) {
      result[i].end - result[i].start == signals[i].length
    }
  }

  var plays = List<Play>()

  // The last scan whose signal wasn't dropped.
  var latest = 0
  for index, signal in signals {
    start = index * gap
    var play = Play { signal, start, end: start + signal.length }
    if index > 0 and plays[latest].end > start {
      if plays[latest].outranks(play) { play.end = start } else { plays[latest].end = start }
    }

    if play.end > start { latest = index }
    plays.push(play)
  }

  plays
}

pub fn playing_at(plays: [Play], time: Int) -> read Play? {
  claim match result {
    some(play) => plays.has(play) and play.start <= time < play.end
    none => every play in plays { time < play.start or time >= play.end }
  }

  plays.first_where(play => play.start <= time < play.end)
}

// A signal has the handset from its first millisecond, even if it has just cut another off.
pub proof fn each_play_has_the_handset(signals: [Signal], gap: Gap, time: Int) {
  spec plays = play_burst(signals, gap)
  claim every play in plays {
    if play.start <= time < play.end { playing_at(plays, time) == play }
  }
}

// The harm to rule out: from one millisecond to the next, the handset leaves a signal unfinished,
// and falls silent or goes to one of a lower priority.
pub proof fn handset_never_steps_down(signals: [Signal], gap: Gap, time: Size) {
  spec plays = play_burst(signals, gap)
  claim if playing_at(plays, time) is some(play) and time + 1 < play.start + play.signal.length {
    playing_at(plays, time + 1) is some(next)
      and next.signal.priority.rank >= play.signal.priority.rank
  }
}

// A signal by itself, which is cut off at `limit` if it lasts that long.
pub fn alone(played: Signal, limit: Int) -> Play {
  claim result.signal == played and result.start == 0
  claim result.end == if limit < played.length { limit } else { played.length }

  Play { signal: played, start: 0, end: min(played.length, limit) }
}

pub fn last_end(plays: [Play]) -> Int {
  claim every play in plays { play.end <= result }
  claim if plays.is_empty() {
    result == 0
  } else {
    any play in plays { play.end == result }
  }

  plays.map(play => play.end).max() else 0
}

// As much of the signal's pulses as gets played. Their times still count from the signal's start.
pub fn Play.pulses(self) -> List<Pulse> {
  claim every given in result {
    given.end <= @end - @start
      and (every time in given.start..given.end {
        @signal.cue_at(given.cue.track, time) == given.cue
      })
  }

  claim every whole in @signal.pulses {
    every time in whole.start..min(whole.end, @end - @start) {
      any given in result { given.cue == whole.cue and given.start <= time < given.end }
    }
  }

  @signal.pulses.filter_map(
    whole => Pulse.between(whole.cue, whole.start, min(whole.end, @duration()))
  )
}
