import ./helpers { Sketch, signal_of, sketched, tap }
import ./pulse { Cue }
import ./pulse_table { rows_of, to_csv, to_json }
import ./sample { sample_profile }

// A track's exported rows, as in "off 20, strong 180".
fn rows(signal: Signal, step: TimeStep, track: Track = :vibration) -> Text {
  exported = rounded(signal, step) else return "refused"
  rows_of(exported, track).map(row => "{row.cue?.name else "off"} {row.duration_ms}").join(", ")
}

test "a time goes to the nearest step, and a tie to the later one" {
  expect rows(tap([(:strong, 15, 44)]), :ten) == "off 20, strong 20, off 160"
  expect rows(tap([(:strong, 15, 45)]), :ten) == "off 20, strong 30, off 150"
  expect rows(tap([(:strong, 12, 38)]), :twenty_five) == "strong 50, off 150"
  expect rows(tap([(:strong, 24, 25)]), :fifty) == "strong 50, off 150"
}

test "silence at either end of a track may round away" {
  expect rows(tap([(:strong, 4, 196)]), :ten) == "strong 200"
}

test "pulses that touch are still two rows" {
  expect rows(tap([(:strong, 0, 90), (:soft, 90, 200)]), :twenty_five) == "strong 100, soft 100"
  expect rows(tap([(:soft, 90, 200), (:soft, 0, 90)]), :twenty_five) == "soft 100, soft 100"
}

test "a pulse may not shrink to nothing" {
  short = tap([(:strong, 90, 110)])
  expect export_refusal(short, :twenty_five) == :lost_pulse(short.pulses[0])
  expect rows(short, :twenty_five) == "refused"
  expect rows(short, :ten) == "off 90, strong 20, off 90"
}

test "two pulses may not run together, whatever their cues and the order they were added in" {
  pair = tap([(each(Cue.strong, Cue.soft), 110, 200), (:strong, 0, 90)])
  expect export_refusal(pair, :fifty) == :lost_silence(:vibration, 90, 110)
  expect rows(pair, :five) == "strong 90, off 20, {pair.pulses[0].cue.name} 90"
}

test "pulses on different tracks may meet" {
  expect rows(tap([(:high, 0, 90), (:strong, 110, 200)]), :fifty) == "off 100, strong 100"
}

test "a lost pulse between two others isn't taken for a silence" {
  three = tap([(:strong, 0, 90), (:strong, 110, 200), (:soft, 90, 110)])
  expect export_refusal(three, :fifty) == :lost_pulse(three.pulses[2])
}

test "a length has to be whole steps, even in a silent signal" {
  expect export_refusal(signal_of([], length: each(1, 190, 201)), :twenty_five) == :uneven_length
  expect rows(signal_of([], length: 3000), each(TimeStep.all)) == "off 3000"
}

test "there's no download if any signal is refused" {
  signals = sample_profile().signals
  expect signals.map(signal => rounded(signal, :twenty) is none)
    == [true, false, true, false, false]
  expect all_rounded(signals, :twenty) is none and all_rounded(signals[1..], :twenty) is none
  expect all_rounded(signals[3..], :twenty)?.size == 2
}

test "at 1 ms, both files are those of the signal as it's drawn" (sketch: Sketch) {
  drawn = [sketched(sketch, unit_ms: 7)]
  exported = all_rounded(drawn, :one) else panic("every signal can be exported at 1 ms")
  expect to_csv(exported) == to_csv(drawn) and to_json(exported) == to_json(drawn)
}

// A plain model, which rounds the rows of the drawn signal's table by trying every multiple.
fn modeled_rows(signal: Signal, ms: Int, track: Track) -> Text? {
  multiples = List.filled_by(signal.length / ms + 1, count => count * ms)
  if not multiples.has(signal.length) { return none }
  drawn = rows_of(signal, track)
  var found = List<Text>()
  for at, row in drawn {
    edges = [row.start_ms, row.start_ms + row.duration_ms].filter_map(time => {
      multiples.min_by(multiple => ((multiple - time).abs(), -multiple))
    })

    if edges[0] < edges[1] {
      found.push("{row.cue?.name else "off"} {edges[1] - edges[0]}")
    } else if row.state == :on or 0 < at < drawn.size - 1 {
      return none
    }
  }

  found.join(", ")
}

test "the rows and the refusals match a plain model" (sketch: Sketch, step: TimeStep) {
  var signal = sketched(sketch, unit_ms: each(3, 7, 11))
  if each(true, false) { signal.set_length(300) }
  modeled = Track.all.filter_map(track => modeled_rows(signal, step.ms, track))
  found = Track.all.map(track => rows(signal, step, track: track))
  expect found == if modeled.size == 3 { modeled } else { List<Text>.filled(3, "refused") }
}
