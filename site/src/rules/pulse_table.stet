// The on and off times that a scanner is configured with, and the files that carry them.
import fields
import json { Json }
import ./pulse { Cue, Pulse, Track }
import ./sheet { reads_back, to_sheet }
import ./signal { Priority, Signal }

pub type State = on | off

// One row of a table. It has a cue just when it's on.
pub data Step { state: State, cue: Cue?, start_ms: Int, duration_ms: Int }

pub data PulseTable {
  signal: Text,
  priority: Priority,
  length_ms: Int,
  light: List<Step>,
  tone: List<Step>,
  vibration: List<Step>,
}

pub Step is fields.Fields
pub PulseTable is Json

pub spec fn Step.is_for(self, pulse: Pulse) -> Bool {
  @cue == pulse.cue and @start_ms == pulse.start and @start_ms + @duration_ms == pulse.end
}

pub fn steps_of(signal: Signal, track: Track) -> List<Step> {
  claim never panics
  claim terminates
  claim result.sum(step => step.duration_ms) == signal.length
  claim every i in 0..result.size {
    result[i].start_ms == result[..i].sum(step => step.duration_ms)
  }

  claim every step in result {
    step.duration_ms > 0 and (step.state == :off) == (step.cue is none)
  }

  // The harm to rule out: the times add up, but the scanner plays something that wasn't designed.
  claim every step in result {
    every time in step.start_ms..step.start_ms + step.duration_ms {
      signal.cue_at(track, time) == step.cue
    }
  }

  // Each pulse is one row, even if it touches another like it, and nothing else splits a row.
  claim every pulse in signal.pulses {
    if pulse.cue.track == track {
      any step in result { step.is_for(pulse) }
    }
  }

  claim every step in result {
    end = step.start_ms + step.duration_ms
    (step.start_ms == 0 or signal.has_edge_at(track, step.start_ms))
      and (end == signal.length or signal.has_edge_at(track, end))
  }

  var steps = List<Step>(), start = 0
  while start < signal.length {
    // No pulse is partly done, and each that's done has its row.
    invariant every pulse in signal.pulses {
      if pulse.cue.track == track and pulse.start < start {
        pulse.end <= start and (any step in steps { step.is_for(pulse) })
      }
    }

    end = signal.next_change(track, start, signal.length)
    cue = signal.cue_at(track, start)
    state: State = if cue is none { :off } else { :on }
    steps.push(Step { state, cue, start_ms: start, duration_ms: end - start })
    start = end
  }

  steps
}

spec fn adds_up(table: PulseTable, length: Int) -> Bool {
  table.length_ms == length
    and table.light.sum(step => step.duration_ms) == length
    and table.tone.sum(step => step.duration_ms) == length
    and table.vibration.sum(step => step.duration_ms) == length
}

spec fn describes(table: PulseTable, signal: Signal) -> Bool {
  table.signal == signal.name
    and table.priority == signal.priority
    and table.light == steps_of(signal, :light)
    and table.tone == steps_of(signal, :tone)
    and table.vibration == steps_of(signal, :vibration)
}

fn table_of(signal: Signal) -> PulseTable {
  claim adds_up(result, signal.length) and describes(result, signal)

  PulseTable {
    signal: signal.name,
    priority: signal.priority,
    length_ms: signal.length,
    light: steps_of(signal, :light),
    tone: steps_of(signal, :tone),
    vibration: steps_of(signal, :vibration),
  }
}

pub fn to_json(signals: [Signal]) -> Text {
  claim json.try_decode<List<PulseTable>>(result) is some(tables)
    and tables.size == signals.size
    and (every i in 0..signals.size {
      adds_up(tables[i], signals[i].length) and describes(tables[i], signals[i])
    })

  json.encode(signals.map(table_of))
}

const csv_header: List<Text> = [
  "signal", "priority", "length_ms", "track", "state", "cue", "start_ms", "duration_ms",
]

pub fn to_csv(signals: [Signal]) -> Text {
  claim reads_back(result, csv_rows(signals))

  to_sheet(csv_rows(signals))
}

spec fn signal_rows(signal: Signal) -> List<List<Text>> {
  track_rows(signal, :light) + track_rows(signal, :tone) + track_rows(signal, :vibration)
}

fn csv_rows(signals: [Signal]) -> List<List<Text>> {
  claim every row in result { row.size == 8 }
  claim result == [csv_header] + signals.flat_map(signal => signal_rows(signal))

  var rows: List<List<Text>> = [csv_header]
  for signal in signals {
    for track in Track.all { rows.append(track_rows(signal, track)) }
  }

  rows
}

fn track_rows(signal: Signal, track: Track) -> List<List<Text>> {
  spec steps = steps_of(signal, track)
  claim result.size == steps.size
  claim every i, step in steps { is_row_of(result[i], signal, track, step) }

  // The times still add up once they're text.
  claim result.sum(row => (row.get(7) else "").to_int() else 0) == signal.length

  steps_of(signal, track).map(step => csv_row(signal, track, step))
}

// Whether each cell says what its column's heading promises.
spec fn is_row_of(row: [Text], signal: Signal, track: Track, step: Step) -> Bool {
  row.size == 8
    and row[0] == signal.name
    and Priority.from_name(row[1]) == signal.priority
    and row[2].to_int() == signal.length
    and Track.from_name(row[3]) == track
    and State.from_name(row[4]) == step.state
    and Cue.from_name(row[5]) == step.cue
    and row[6].to_int() == step.start_ms
    and row[7].to_int() == step.duration_ms
}

fn csv_row(signal: Signal, track: Track, step: Step) -> List<Text> {
  claim is_row_of(result, signal, track, step)

  [
    signal.name, signal.priority.name, "{signal.length}", track.name,
    step.state.name, step.cue?.name else "", "{step.start_ms}", "{step.duration_ms}",
  ]
}
