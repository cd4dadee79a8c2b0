// A signal is what the scanner does in answer to one scan.
import json { Json }
import ./pulse { Cue, Pulse, Track, max_length }

pub const max_pulses = 30
pub const max_name_length = 24

pub type Name = Text where not it.is_blank() and it.char_count() <= max_name_length
pub type Length = Int where 1 <= it <= max_length

pub table Priority | rank: Int | label: Str {
  low              | 1         | "Low"
  normal           | 2         | "Normal"
  high             | 3         | "High"
  critical         | 4         | "Critical"
}

claim Priority.low.rank < Priority.normal.rank < Priority.high.rank < Priority.critical.rank

pub type Signal {
  pub key id: Int,
  pub name: Name,
  pub priority: Priority,
  pub readonly length: Length,
  // These are in the order that they were added, so a pulse keeps its index when it's moved.
  pub readonly pulses: List<Pulse>,
}
  claim @pulses.size <= max_pulses
  // No pulse outlasts its signal, and a track never has two pulses on at once.
  claim every pulse in @pulses { pulse.end <= @length }
  // allow(slow-guard): a signal has at most 30 pulses.
  claim every later in 0..@pulses.size {
    every earlier in 0..later { not @pulses[earlier].overlaps(@pulses[later]) }
  }

pub Priority is Json
pub Signal is Json

// Why a change to a signal was turned down.
pub table SignalMisfit | reason: Str {
  overlap              | "That would overlap another pulse on the same track."
  too_many_pulses      | "A signal can have up to 30 pulses."
  ends_too_early       | "A signal can't end before its last pulse does."
}

pub fn Signal.new(id: Int, name: Name, priority: Priority, length: Length) -> Signal {
  Signal { id, name, priority, length, pulses: [] }
}

// What the track gives out at this time. It's none between pulses, and once the signal is over.
pub fn Signal.cue_at(self, track: Track, time: Int) -> Cue? {
  claim every pulse in @pulses {
    if pulse.is_on(track, time) { result == pulse.cue }
  }

  claim (result is none) == (every pulse in @pulses { not pulse.is_on(track, time) })

  // This doesn't use `is_on`, so that a slip there can't hide.
  claim every cue: Cue {
    (result == cue)
      == (cue.track == track
        and (any pulse in @pulses { pulse.cue == cue and pulse.start <= time < pulse.end }))
  }

  for pulse in @pulses {
    if pulse.is_on(track, time) { return pulse.cue }
  }

  none
}

// An edit to a signal's pulses or length leaves the rest of it alone.
spec fn is_same_signal(after: Signal, before: Signal) -> Bool {
  after.id == before.id and after.name == before.name and after.priority == before.priority
}

// The signal grows if the pulse runs past its end.
pub fn Signal.add_pulse(edit self, pulse: Pulse) {
  spec fits = every other in old @pulses { not other.overlaps(pulse) }
  claim succeeds == (fits and old @pulses.size < max_pulses)
  claim if fails { identical(self, old self) } else { @pulses == old @pulses + [pulse] }
  claim if succeeds { @length == max(old @length, pulse.end) }
  claim is_same_signal(self, old self)

  if @pulses.size == max_pulses { fail SignalMisfit.too_many_pulses }
  if @pulses.any(other => other.overlaps(pulse)) { fail SignalMisfit.overlap }
  @pulses.push(pulse)
  @length = max(@length, pulse.end)
}

pub fn Signal.replace_pulse(edit self, index: Int, pulse: Pulse) {
  require 0 <= index < @pulses.size
  claim succeeds == (every at, other in old @pulses { at == index or not other.overlaps(pulse) })
  claim if fails { identical(self, old self) }
  claim if succeeds { @pulses == (old @pulses).with_item_at(index, pulse) }
  claim if succeeds { @length == max(old @length, pulse.end) }
  claim is_same_signal(self, old self)

  for at, other in @pulses {
    if at != index and other.overlaps(pulse) { fail SignalMisfit.overlap }
  }

  @pulses[index] = pulse
  @length = max(@length, pulse.end)
}

pub fn Signal.remove_pulse(edit self, index: Int) {
  require 0 <= index < @pulses.size
  claim @pulses == (old @pulses).without(index)
  claim @length == old @length and is_same_signal(self, old self)

  _ = @pulses.remove(index)
}

pub fn Signal.set_length(edit self, length: Length) {
  claim succeeds == (every pulse in old @pulses { pulse.end <= length })
  claim if fails { identical(self, old self) } else { @length == length }
  claim @pulses == old @pulses and is_same_signal(self, old self)

  if @pulses.any(pulse => pulse.end > length) { fail SignalMisfit.ends_too_early }
  @length = length
}

pub spec fn Signal.has_edge_at(self, track: Track, time: Int) -> Bool {
  any pulse in @pulses {
    pulse.cue.track == track and (pulse.start == time or pulse.end == time)
  }
}

// The next time at which a pulse on this track starts or ends, or `limit` if that comes first.
pub fn Signal.next_change(self, track: Track, after: Int, limit: Int) -> Int {
  require after < limit
  claim after < result <= limit
  claim every time in after..result { @cue_at(track, time) == @cue_at(track, after) }
  claim result == limit or @has_edge_at(track, result)
  claim every pulse in @pulses {
    if pulse.cue.track == track {
      not (after < pulse.start < result) and not (after < pulse.end < result)
    }
  }

  var next = limit
  for pulse in @pulses {
    if pulse.cue.track != track { continue }
    if pulse.start > after { next = min(next, pulse.start) }
    if pulse.end > after { next = min(next, pulse.end) }
  }

  next
}
