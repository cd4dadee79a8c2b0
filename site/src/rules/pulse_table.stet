// The on and off times that a scanner is configured with, and the files that carry them.
import csv
import fields
import json { Json }
import ./pulse { Cue, Track }
import ./signal { Priority, Signal }

pub type State = on | off

// One row of a table. It has a cue just when it's on.
pub data Step { state: State, cue: Cue?, start_ms: Int, duration_ms: Int }

pub data PulseTable {
  signal: Text,
  priority: Priority,
  length_ms: Int,
  light: List<Step>,
  tone: List<Step>,
  vibration: List<Step>,
}

pub Step is fields.Fields
pub PulseTable is Json

pub fn steps_of(signal: Signal, track: Track) -> List<Step> {
  claim result.sum(step => step.duration_ms) == signal.length
  claim every i in 0..result.size {
    result[i].start_ms == result[..i].sum(step => step.duration_ms)
  }

  claim every step in result {
    step.duration_ms > 0 and (step.state == :off) == (step.cue is none)
  }

  // The harm to rule out: the times add up, but the scanner plays something that wasn't designed.
  claim every step in result {
    every time in step.start_ms..step.start_ms + step.duration_ms {
      signal.cue_at(track, time) == step.cue
    }
  }

  var steps = List<Step>(), start = 0
  while start < signal.length {
    end = signal.next_change(track, start, signal.length)
    cue = signal.cue_at(track, start)
    state: State = if cue is none { :off } else { :on }
    steps.push(Step { state, cue, start_ms: start, duration_ms: end - start })
    start = end
  }

  steps
}

spec fn adds_up(table: PulseTable, length: Int) -> Bool {
  table.length_ms == length
    and table.light.sum(step => step.duration_ms) == length
    and table.tone.sum(step => step.duration_ms) == length
    and table.vibration.sum(step => step.duration_ms) == length
}

fn table_of(signal: Signal) -> PulseTable {
  claim adds_up(result, signal.length)

  PulseTable {
    signal: signal.name,
    priority: signal.priority,
    length_ms: signal.length,
    light: steps_of(signal, :light),
    tone: steps_of(signal, :tone),
    vibration: steps_of(signal, :vibration),
  }
}

pub fn to_json(signals: [Signal]) -> Text {
  claim json.try_decode<List<PulseTable>>(result) is some(tables)
    and tables.size == signals.size
    and (every i in 0..signals.size { adds_up(tables[i], signals[i].length) })

  json.encode(signals.map(table_of))
}

const csv_header: List<Text> = [
  "signal", "priority", "length_ms", "track", "state", "cue", "start_ms", "duration_ms",
]

pub fn to_csv(signals: [Signal]) -> Text {
  var sheet = csv.Writer.for_people(',')
  sheet.write_row(csv_header)
  for signal in signals {
    for track in Track.all {
      for step in steps_of(signal, track) { sheet.write_row(csv_row(signal, track, step)) }
    }
  }

  sheet.take_text()
}

fn csv_row(signal: Signal, track: Track, step: Step) -> List<Text> {
  [
    signal.name, signal.priority.name, "{signal.length}", track.name,
    step.state.name, step.cue?.name else "", "{step.start_ms}", "{step.duration_ms}",
  ]
}
