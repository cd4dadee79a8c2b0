// Fitting signals to a scanner that takes its on and off times only in whole time steps.
import ./pulse { Ms, Pulse, Track }
import ./pulse_table { rows_of }
import ./signal { Signal }

pub table TimeStep | ms: Int {
  one              | 1
  five             | 5
  ten              | 10
  twenty           | 20
  twenty_five      | 25
  fifty            | 50
}

// Why a signal can't be exported at a time step. Its times are as they were drawn.
pub type ExportRefusal =
  | uneven_length
  | lost_pulse(Pulse)
  | lost_silence(track: Track, start: Ms, end: Ms)

// A tie goes to the later multiple.
fn TimeStep.nearest(self, time: Ms) -> Int {
  claim result % @ms == 0 and -@ms < 2 * (result - time) <= @ms

  (time + @ms / 2) / @ms * @ms
}

fn TimeStep.erases(self, start: Ms, end: Ms) -> Bool {
  claim if start < end and not result { @nearest(start) < @nearest(end) }

  // The dialog's advice, to make a pulse or a silence last a whole step, always saves it.
  claim if end - start >= @ms { not result }

  start < end and @nearest(start) == @nearest(end)
}

// Whether `after` comes later on the same track, and doesn't touch `before`.
spec fn are_apart(before: Pulse, after: Pulse) -> Bool {
  before.cue.track == after.cue.track and before.end < after.start
}

spec fn keeps_pulses(signal: Signal, step: TimeStep) -> Bool {
  every pulse in signal.pulses { step.nearest(pulse.start) < step.nearest(pulse.end) }
}

spec fn can_export(signal: Signal, step: TimeStep) -> Bool {
  signal.length % step.ms == 0
    and keeps_pulses(signal, step)
    and (every before in signal.pulses {
      every after in signal.pulses {
        if are_apart(before, after) { step.nearest(before.end) < step.nearest(after.start) }
      }
    })
}

pub fn export_refusal(signal: Signal, step: TimeStep) -> ExportRefusal? {
  claim (result is none) == can_export(signal, step)
  claim (result == :uneven_length) == (signal.length % step.ms != 0)
  claim if result is some(:lost_pulse(lost)) {
    signal.pulses.has(lost) and step.nearest(lost.start) == step.nearest(lost.end)
  }

  // The harm to rule out: she's sent to mend a silence that isn't there.
  claim if result is some(:lost_silence(track, start, end)) {
    keeps_pulses(signal, step)
      and start < end
      and step.nearest(start) == step.nearest(end)
      and (any before in signal.pulses { before.cue.track == track and before.end == start })
      and (any after in signal.pulses { after.cue.track == track and after.start == end })
      and (every time in start..end { signal.cue_at(track, time) is none })
  }

  // Whole steps can't add up to such a length, and the export may not change it.
  if signal.length % step.ms != 0 { return :uneven_length }

  for pulse in signal.pulses {
    if step.erases(pulse.start, pulse.end) { return :lost_pulse(pulse) }
  }

  // Every pulse survives by now, so there's none inside a stretch that doesn't.
  for before in signal.pulses {
    for after in signal.pulses {
      if before.cue.track == after.cue.track and step.erases(before.end, after.start) {
        return :lost_silence(before.cue.track, before.end, after.start)
      }
    }
  }

  none
}

// The signal as it's exported, or none if it's refused.
pub fn rounded(signal: Signal, step: TimeStep) -> Signal? {
  claim never panics
  claim (result is none) == not can_export(signal, step)
  claim if result is some(made) {
    made.id == signal.id
      and made.name == signal.name
      and made.priority == signal.priority
      and made.length == signal.length
      and made.pulses.size == signal.pulses.size
      and (every i, drawn in signal.pulses {
        made.pulses[i].cue == drawn.cue
          and made.pulses[i].start == step.nearest(drawn.start)
          and made.pulses[i].end == step.nearest(drawn.end)
      })
  }

  if export_refusal(signal, step) is not none { return none }
  var made = Signal(signal.id, signal.name, signal.priority, signal.length)
  for pulse in signal.pulses {
    moved = Pulse { cue: pulse.cue, start: step.nearest(pulse.start), end: step.nearest(pulse.end) }
    made.add_pulse(moved) catch _ { panic("rounding keeps pulses in order") }
  }

  made
}

// What a download has. It's none unless every signal can be exported.
pub fn all_rounded(signals: [Signal], step: TimeStep) -> List<Signal>? {
  claim (result is none) == (any signal in signals { export_refusal(signal, step) is not none })
  claim if result is some(made) {
    made.size == signals.size and (every i, signal in signals { rounded(signal, step) == made[i] })
  }

  claim if step == :one { result == signals }

  var made = List<Signal>()
  for signal in signals { made.push(try rounded(signal, step)) }
  made
}

// The harms to rule out, for the rows that the dialog and both files have. These don't use
// `nearest`.
pub proof fn a_scanner_can_take_every_row(
  signal: Signal,
  step: TimeStep,
  made: Signal,
  track: Track,
) {
  require rounded(signal, step) == made
  claim rows_of(made, track).sum(row => row.duration_ms) == signal.length
  claim every row in rows_of(made, track) {
    row.start_ms % step.ms == 0 and row.duration_ms % step.ms == 0
  }
}

pub proof fn no_pulse_is_lost_or_strays(signal: Signal, step: TimeStep, made: Signal, index: Int) {
  require rounded(signal, step) == made, 0 <= index < signal.pulses.size

  spec drawn = signal.pulses[index]
  spec moved = made.pulses[index]
  claim any row in rows_of(made, drawn.cue.track) { row.is_for(moved) }
  claim moved.cue == drawn.cue
  claim 2 * (moved.start - drawn.start).abs() <= step.ms
  claim 2 * (moved.end - drawn.end).abs() <= step.ms

  // Pulses keep their order, and two touch just if they were drawn so.
  claim every at, later in signal.pulses {
    if later.cue.track == drawn.cue.track and drawn.end <= later.start {
      moved.end <= made.pulses[at].start
        and (moved.end == made.pulses[at].start) == (drawn.end == later.start)
    }
  }
}
