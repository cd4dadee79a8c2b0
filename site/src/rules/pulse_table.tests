import csv
import ./helpers { Sketch, painted, signal_of, sketched }

test "a table has the silence before, between and after the pulses" {
  beeps = signal_of([(:low, 101, 150), (:high, 7, 40)], length: 333, priority: :high)
  expect csv.rows(to_csv([beeps]), ',').map(row => row.join(",")) == [
    "signal,priority,length_ms,track,state,cue,start_ms,duration_ms",
    "Test,high,333,light,off,,0,333",
    "Test,high,333,tone,off,,0,7",
    "Test,high,333,tone,on,high,7,33",
    "Test,high,333,tone,off,,40,61",
    "Test,high,333,tone,on,low,101,49",
    "Test,high,333,tone,off,,150,183",
    "Test,high,333,vibration,off,,0,333",
  ]
}

test "pulses that touch are two rows" {
  halves = signal_of([(:soft, 30, 100), (:soft, 0, 30)])
  expect rows_of(halves, :vibration).map(row => row.duration_ms) == [30, 70]
}

test "playing either file gives the signal back" (sketch: Sketch, track: Track) {
  source = sketched(sketch)
  var from_csv = List<Cue?>(), from_json = List<Cue?>()
  for row in csv.rows(to_csv([source]), ',') {
    if row[3] != track.name { continue }
    from_csv.grow_by(row[7].to_int() else panic("a duration is a number"), Cue.from_name(row[5]))
  }

  tables = json.decode<List<PulseTable>>(to_json([source]))
  tracks = [tables[0].light, tables[0].tone, tables[0].vibration]
  for row in tracks[Int(track)] { from_json.grow_by(row.duration_ms, row.cue) }
  expect from_csv == painted(source, track, source.length)
  expect from_json == from_csv
}

test "both files spell out each priority" {
  signals = Priority.all.map(priority => signal_of([], priority: priority))
  rows = csv.rows(to_csv(signals), ',')[1..].map(row => row[1])
  for at, word in ["low", "normal", "high", "critical"] {
    expect rows[at * 3..at * 3 + 3] == [word, word, word]
    expect to_json([signals[at]]).starts_with(`[{"signal":"Test","priority":"` + word + `"`)
  }
}

test "the JSON has the names that a scanner is set up from" {
  expect to_json([signal_of([(:red, 0, 5)])])
    == `[{"signal":"Test","priority":"normal",`
      + `"length_ms":5,"light":[{"state":"on","cue":"red","start_ms":0,"duration_ms":5}],`
      + `"tone":[{"state":"off","start_ms":0,"duration_ms":5}],`
      + `"vibration":[{"state":"off","start_ms":0,"duration_ms":5}]}]`
}

test "a name can't break the CSV's columns, or run as a formula" {
  var odd = signal_of([])
  odd.name = `=1+1, "twice"`
  rows = csv.rows(to_csv([odd]), ',')
  expect rows[1][0] == `'=1+1, "twice"` and rows[1].size == 8
}
