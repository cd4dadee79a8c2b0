// The three tracks of a scanner, and the pulses that go on them. All times are whole milliseconds.
import json { Json }

pub const max_length = 3000

// A moment within a signal, counted from its start.
pub type Ms = Int where 0 <= it <= max_length

pub table Track | label: Str {
  light         | "Light"
  tone          | "Tone"
  vibration     | "Vibration"
}

// What a track gives out while a pulse is on.
pub table Cue | track: Track | label: Str {
  green       | :light       | "green light"
  amber       | :light       | "amber light"
  red         | :light       | "red light"
  low         | :tone        | "low beep"
  middle      | :tone        | "middle beep"
  high        | :tone        | "high beep"
  soft        | :vibration   | "soft buzz"
  strong      | :vibration   | "strong buzz"
}

claim every cue: Cue {
  (cue.track == :light) == (cue is :green | :amber | :red)
    and (cue.track == :vibration) == (cue is :soft | :strong)
}

// A pulse is on from `start` up to, but not including, `end`.
pub data Pulse { cue: Cue, start: Ms, end: Ms } where start < end

pub Track is Json
pub Cue is Json
pub Pulse is Json

// Returns none if these times don't make a pulse.
pub fn Pulse.between(cue: Cue, start: Int, end: Int) -> Pulse? {
  claim (result is none) == (start < 0 or end <= start or end > max_length)
  claim if result is some(made) { made.cue == cue and made.start == start and made.end == end }

  if 0 <= start < end <= max_length { Pulse { cue, start, end } } else { none }
}

pub fn Pulse.duration(self) -> Int { @end - @start }

pub fn Pulse.is_on(self, track: Track, time: Int) -> Bool {
  @cue.track == track and @start <= time < @end
}

pub fn Pulse.overlaps(self, other: Pulse) -> Bool {
  claim result == (any time in @start..@end { other.is_on(@cue.track, time) })

  @cue.track == other.cue.track and @start < other.end and other.start < @end
}
