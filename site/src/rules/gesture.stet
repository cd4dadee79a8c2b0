// What dragging a pulse, or drawing a new one, comes to. A pulse stops where it meets a neighbor.
import ./pulse { Cue, Pulse, Track, max_length }
import ./signal { Signal }

pub const snap_ms = 10
const added_pulse_ms = 80
const added_pause_ms = 40

// The part of a pulse that's held.
pub type Grip = whole | start | end

pub table usual_cue(track: Track) -> Cue {
  :light     => :green
  :tone      => :middle
  :vibration => :strong
}

fn snapped(time: Int) -> Int { (time + snap_ms / 2).floor_div(snap_ms) * snap_ms }

// How far something that lies from `start` to `end` can reach in each direction.
fn room_around(signal: Signal, track: Track, start: Int, end: Int) -> (Int, Int) {
  claim 0 <= result.0 <= max(start, 0) and min(end, max_length) <= result.1 <= max_length
  claim every other in signal.pulses {
    if other.cue.track == track {
      (other.end > start or other.end <= result.0)
        and (other.start < end or other.start >= result.1)
    }
  }

  var low = 0, high = max_length
  for other in signal.pulses {
    if other.cue.track != track { continue }
    if other.end <= start { low = max(low, other.end) }
    if other.start >= end { high = min(high, other.start) }
  }

  (low, high)
}

pub fn dragged(signal: Signal, held: Pulse, grip: Grip, by_ms: Int) -> Pulse {
  claim result.cue == held.cue
  claim match grip {
    :start => result.end == held.end
    :end => result.start == held.start
    :whole => result.end - result.start == held.end - held.start
  }

  // It never runs into a neighbor, or jumps over one.
  claim every other in signal.pulses {
    if other.cue.track == held.cue.track {
      (other.end > held.start or other.end <= result.start)
        and (other.start < held.end or other.start >= result.end)
    }
  }

  (low, high) = room_around(signal, held.cue.track, held.start, held.end)
  offset = snapped(by_ms)
  shortest = min(snap_ms, held.duration())
  match grip {
    :start => Pulse { ..held, start: (held.start + offset).clamp(low, held.end - shortest) }
    :end => Pulse { ..held, end: (held.end + offset).clamp(held.start + shortest, high) }
    :whole => {
      start = (held.start + offset).clamp(low, high - held.duration())
      Pulse { ..held, start, end: start + held.duration() }
    }
  }
}

spec fn fits(made: Pulse, signal: Signal, track: Track) -> Bool {
  made.cue.track == track and (every other in signal.pulses { not other.overlaps(made) })
}

// The pulse that a stroke in either direction makes. It's none if the stroke is too short.
pub fn drawn(signal: Signal, track: Track, from: Int, to: Int) -> Pulse? {
  claim if result is some(made) and signal.cue_at(track, from) is none { fits(made, signal, track) }

  if (to - from).abs() < snap_ms { return none }
  (low, high) = room_around(signal, track, from, from)
  (start, end) = (snapped(min(from, to)), snapped(max(from, to)))
  Pulse.between(usual_cue(track), max(low, start), min(high, end))
}

spec fn is_full(signal: Signal, track: Track) -> Bool {
  every time in 0..max_length { signal.cue_at(track, time) is not none }
}

fn first_silence(signal: Signal, track: Track) -> Int? {
  claim match result {
    some(time) => 0 <= time < max_length and signal.cue_at(track, time) is none
    none => is_full(signal, track)
  }

  for time in 0..max_length {
    if signal.cue_at(track, time) is none { return time }
  }

  none
}

// A new pulse like the track's last one, to go after it, or else in the first space there is.
pub fn appended(signal: Signal, track: Track) -> Pulse? {
  claim if result is some(made) { fits(made, signal, track) }
  claim (result is none) == is_full(signal, track)

  on_track = signal.pulses.filter(other => other.cue.track == track)
  last = on_track.max_by(other => other.end)
    else return Pulse.between(usual_cue(track), 0, added_pulse_ms)
  after_last = last.end + added_pause_ms
  start = if after_last < max_length { after_last } else { try first_silence(signal, track) }
  end = signal.next_change(track, start, min(start + added_pulse_ms, max_length))
  Pulse.between(last.cue, start, end)
}
