// The on and off times that a scanner is configured with, and the files that carry them.
import fields
import json { Json }
import ./pulse { Cue, Pulse, Track }
import ./sheet { reads_back, to_sheet }
import ./signal { Priority, Signal }

pub type State = on | off

// One row of a table. It has a cue just when it's on.
pub data Row { state: State, cue: Cue?, start_ms: Int, duration_ms: Int }

pub data PulseTable {
  signal: Text,
  priority: Priority,
  length_ms: Int,
  light: List<Row>,
  tone: List<Row>,
  vibration: List<Row>,
}

pub Row is fields.Fields
pub PulseTable is Json

pub spec fn Row.is_for(self, pulse: Pulse) -> Bool {
  @cue == pulse.cue and @start_ms == pulse.start and @start_ms + @duration_ms == pulse.end
}

pub fn rows_of(signal: Signal, track: Track) -> List<Row> {
  claim never panics
  claim terminates
  claim result.sum(row => row.duration_ms) == signal.length
  claim every i in 0..result.size {
    result[i].start_ms == result[..i].sum(row => row.duration_ms)
  }

  claim every row in result {
    row.duration_ms > 0 and (row.state == :off) == (row.cue is none)
  }

  // The harm to rule out: the times add up, but the scanner plays something that wasn't designed.
  claim every row in result {
    every time in row.start_ms..row.start_ms + row.duration_ms {
      signal.cue_at(track, time) == row.cue
    }
  }

  // Each pulse is one row, even if it touches another like it, and nothing else splits a row.
  claim every pulse in signal.pulses {
    if pulse.cue.track == track {
      any row in result { row.is_for(pulse) }
    }
  }

  claim every row in result {
    end = row.start_ms + row.duration_ms
    (row.start_ms == 0 or signal.has_edge_at(track, row.start_ms))
      and (end == signal.length or signal.has_edge_at(track, end))
  }

  var rows = List<Row>(), start = 0
  while start < signal.length {
    // No pulse is partly done, and each that's done has its row.
    invariant every pulse in signal.pulses {
      if pulse.cue.track == track and pulse.start < start {
        pulse.end <= start and (any row in rows { row.is_for(pulse) })
      }
    }

    end = signal.next_change(track, start, signal.length)
    cue = signal.cue_at(track, start)
    state: State = if cue is none { :off } else { :on }
    rows.push(Row { state, cue, start_ms: start, duration_ms: end - start })
    start = end
  }

  rows
}

spec fn adds_up(table: PulseTable, length: Int) -> Bool {
  table.length_ms == length
    and table.light.sum(row => row.duration_ms) == length
    and table.tone.sum(row => row.duration_ms) == length
    and table.vibration.sum(row => row.duration_ms) == length
}

spec fn describes(table: PulseTable, signal: Signal) -> Bool {
  table.signal == signal.name
    and table.priority == signal.priority
    and table.light == rows_of(signal, :light)
    and table.tone == rows_of(signal, :tone)
    and table.vibration == rows_of(signal, :vibration)
}

fn table_of(signal: Signal) -> PulseTable {
  claim adds_up(result, signal.length) and describes(result, signal)

  PulseTable {
    signal: signal.name,
    priority: signal.priority,
    length_ms: signal.length,
    light: rows_of(signal, :light),
    tone: rows_of(signal, :tone),
    vibration: rows_of(signal, :vibration),
  }
}

pub fn to_json(signals: [Signal]) -> Text {
  claim json.try_decode<List<PulseTable>>(result) is some(tables)
    and tables.size == signals.size
    and (every i in 0..signals.size {
      adds_up(tables[i], signals[i].length) and describes(tables[i], signals[i])
    })

  json.encode(signals.map(table_of))
}

// In the CSV, each row of a table is one line, which also names its signal and track.
const csv_header: List<Text> = [
  "signal", "priority", "length_ms", "track", "state", "cue", "start_ms", "duration_ms",
]

pub fn to_csv(signals: [Signal]) -> Text {
  claim reads_back(result, csv_lines(signals))

  to_sheet(csv_lines(signals))
}

spec fn signal_lines(signal: Signal) -> List<List<Text>> {
  track_lines(signal, :light) + track_lines(signal, :tone) + track_lines(signal, :vibration)
}

fn csv_lines(signals: [Signal]) -> List<List<Text>> {
  claim every line in result { line.size == 8 }
  claim result == [csv_header] + signals.flat_map(signal => signal_lines(signal))

  var lines: List<List<Text>> = [csv_header]
  for signal in signals {
    for track in Track.all { lines.append(track_lines(signal, track)) }
  }

  lines
}

fn track_lines(signal: Signal, track: Track) -> List<List<Text>> {
  spec rows = rows_of(signal, track)
  claim result.size == rows.size
  claim every i, row in rows { is_line_for(result[i], signal, track, row) }

  // The times still add up once they're text.
  claim result.sum(line => (line.get(7) else "").to_int() else 0) == signal.length

  rows_of(signal, track).map(row => csv_line(signal, track, row))
}

// Whether each cell says what its column's heading promises.
spec fn is_line_for(line: [Text], signal: Signal, track: Track, row: Row) -> Bool {
  line.size == 8
    and line[0] == signal.name
    and Priority.from_name(line[1]) == signal.priority
    and line[2].to_int() == signal.length
    and Track.from_name(line[3]) == track
    and State.from_name(line[4]) == row.state
    and Cue.from_name(line[5]) == row.cue
    and line[6].to_int() == row.start_ms
    and line[7].to_int() == row.duration_ms
}

fn csv_line(signal: Signal, track: Track, row: Row) -> List<Text> {
  claim is_line_for(result, signal, track, row)

  [
    signal.name, signal.priority.name, "{signal.length}", track.name,
    row.state.name, row.cue?.name else "", "{row.start_ms}", "{row.duration_ms}",
  ]
}
