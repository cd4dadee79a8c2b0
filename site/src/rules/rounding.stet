// Fitting signals to a scanner that takes its on and off times only in whole time steps.
import ./pulse { Pulse, Track }
import ./signal { Signal }

pub table TimeStep | ms: Int {
  one              | 1
  five             | 5
  ten              | 10
  twenty           | 20
  twenty_five      | 25
  fifty            | 50
}

// Why a signal can't be exported at a time step. Its times are as they were drawn.
pub type Obstacle =
  | uneven_length
  | lost_pulse(Pulse)
  | lost_silence(track: Track, start: Int, end: Int)

// A tie goes to the later multiple.
fn TimeStep.nearest(self, time: Int) -> Int { (time + @ms / 2) / @ms * @ms }

fn TimeStep.erases(self, start: Int, end: Int) -> Bool {
  start < end and @nearest(start) == @nearest(end)
}

pub fn obstacle_to(signal: Signal, step: TimeStep) -> Obstacle? {
  // Whole steps can't add up to such a length, and the export may not change it.
  if signal.length % step.ms != 0 { return :uneven_length }

  for pulse in signal.pulses {
    if step.erases(pulse.start, pulse.end) { return :lost_pulse(pulse) }
  }

  // Every pulse survives by now, so there's none inside a stretch that doesn't.
  for before in signal.pulses {
    for after in signal.pulses {
      if before.cue.track == after.cue.track and step.erases(before.end, after.start) {
        return :lost_silence(before.cue.track, before.end, after.start)
      }
    }
  }

  none
}

// The signal as it's exported, or none if there's an obstacle.
pub fn rounded(signal: Signal, step: TimeStep) -> Signal? {
  if obstacle_to(signal, step) is not none { return none }
  var made = Signal(signal.id, signal.name, signal.priority, signal.length)
  for pulse in signal.pulses {
    moved = Pulse { cue: pulse.cue, start: step.nearest(pulse.start), end: step.nearest(pulse.end) }
    made.add_pulse(moved) catch _ { panic("rounding keeps pulses in order") }
  }

  made
}

// What a download has. It's none unless every signal can be exported.
pub fn all_rounded(signals: [Signal], step: TimeStep) -> List<Signal>? {
  var made = List<Signal>()
  for signal in signals { made.push(try rounded(signal, step)) }
  made
}
