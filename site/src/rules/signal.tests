import json
import ./helpers { signal_of }

test "a pulse is on from its start, and off again at its end" {
  beep = signal_of([(:high, 20, 80)])
  expect [19, 20, 79, 80].map(time => beep.cue_at(:tone, time)) == [none, :high, :high, none]
  expect beep.cue_at(:light, 20) is none
}

test "pulses may touch, or be on different tracks, but not overlap" {
  var beep = signal_of([(:high, 20, 80), (:low, 80, 90), (:red, 0, 90)])
  expect beep.add_pulse(Pulse { cue: :low, start: 0, end: 21 }) fails SignalMisfit.overlap
  expect beep.replace_pulse(0, Pulse { cue: :high, start: 20, end: 81 }) fails SignalMisfit.overlap
  beep.replace_pulse(0, Pulse { cue: :high, start: 10, end: 70 })
  expect beep.cue_at(:tone, 10) == :high
}

test "a signal grows to hold its pulses, and can't shrink past them" {
  var beep = signal_of([(:high, 20, 80)], length: 50)
  expect beep.length == 80
  expect beep.set_length(79) fails SignalMisfit.ends_too_early
  beep.remove_pulse(0)
  beep.set_length(79)
  expect beep.length == 79
}

test "a signal keeps its length when its last pulse goes" {
  var beep = signal_of([(:high, 20, 80)], length: 300)
  beep.remove_pulse(0)
  expect beep == signal_of([], length: 300)
}

test "a signal holds 30 pulses" {
  var trill = signal_of(List.filled_by(30, i => (Cue.high, i * 2, i * 2 + 1)))
  expect trill.add_pulse(Pulse { cue: :red, start: 0, end: 1 }) fails SignalMisfit.too_many_pulses
}

test "a signal that breaks the rules can't be read from JSON" {
  text = json.encode(signal_of([(:high, 20, 80), (:low, 85, 90)]))
  expect json.try_decode<Signal>(text) is not none
  expect json.try_decode<Signal>(text.replace("85", "79")) is none
  expect json.try_decode<Signal>(text.replace(`"length":90`, `"length":89`)) is none
}
