import ./burst { Gap }
import ./log_names { Assignment, meanings }
import ./muting { Muting }
import ./profile { Profile, max_scans, max_signals }
import ./pulse { Cue, Pulse, Track, max_length }
import ./replay { Replay, replay }
import ./scan_log { read_log }
import ./signal { Length, Priority, Signal, max_pulses }

pub const by_feel = Muting { light: true, tone: true }

pub fn signal_of(
  pulses: [(Cue, Int, Int)],
  length: Length = 1,
  priority: Priority = :normal,
) -> Signal {
  var made = Signal(0, "Test", priority, length)
  for (cue, start, end) in pulses {
    made.add_pulse(Pulse { cue, start, end }) catch _ { panic("the test's pulses don't fit") }
  }

  made
}

pub fn tap(buzzes: [(Cue, Int, Int)]) -> Signal { signal_of(buzzes, length: 200) }

// By feel, these two match for 200 ms.
pub fn one_buzz() -> Signal { signal_of([(:high, 0, 80), (:strong, 0, 100)]) }

pub fn two_buzzes() -> Signal {
  signal_of([(:low, 0, 80), (:strong, 0, 100), (:strong, 200, 300)])
}

// It has no scans.
pub fn profile_of(signals: [(Str, Signal)], gap: Gap = 200) -> Profile {
  var named = List<Signal>()
  for (name, source) in signals {
    named.push(source)
    named[named.size - 1].name = name
  }

  var made = Profile(named[0], gap)
  for other in named[1..] { _ = made.add_signal(other) }
  made
}

// Two signals that are easy to tell apart by eye and by ear. The good scan buzzes for 100 ms, and
// the warning for `buzz_ms`.
pub fn good_and_wrong(buzz_ms: Int) -> Profile {
  good = signal_of([(:green, 0, 150), (:high, 0, 80), (:strong, 0, 100)])
  var wrong = signal_of([(:red, 0, 200), (:low, 0, 160)], priority: :high)
  if Pulse.between(:strong, 0, buzz_ms) is some(buzz) { wrong.add_pulse(buzz) }
  profile_of([("Good scan", good), ("Wrong item", wrong)])
}

fn busy_signal(number: Int) -> Signal {
  var made = Signal(1, "Wrong warehouse aisle {number}", :normal, max_length)
  for index in 0..max_pulses {
    start = index * 100 + number
    made.add_pulse(Pulse { cue: Cue.all[(index + number) % 8], start, end: start + 70 })
  }

  made
}

pub fn largest_profile() -> Profile {
  var made = Profile(busy_signal(0), 1500)
  for number in 1..max_signals { _ = made.add_signal(busy_signal(number)) }
  for index in 0..max_scans { made.add_scan(index % max_signals + 1) }
  made
}

// Generated times are kept small, so that pulses often touch or line up.
pub type SmallMs = Int where 0 <= it <= 12
pub type Sketch = List<(Cue, SmallMs, SmallMs)>

// Makes a signal from generated values, without the pulses that don't fit.
pub fn sketched(sketch: Sketch, unit_ms: Int = 1, priority: Priority = :normal) -> Signal {
  var made = signal_of([], length: 10 * unit_ms, priority: priority)
  for (cue, start, extra) in sketch {
    made.add_pulse(Pulse {
      cue,
      start: start * unit_ms,
      end: (start + extra + 1) * unit_ms,
    }) catch _ {}
  }

  made
}

pub type Sketches = List<(Sketch, Priority)> where 1 <= it.size <= 6

// Its signals are named S1, S2 and so on, and last 100 to 250 ms.
pub fn sketched_profile(sketches: Sketches, gap: Gap) -> Profile {
  names = List.filled_by(sketches.size, index => "S{index + 1}")
  var signals = List<(Str, Signal)>()
  for index, (sketch, priority) in sketches {
    signals.push((names[index], sketched(sketch, unit_ms: 10, priority: priority)))
  }

  profile_of(signals, gap: gap)
}

// A slow model of a track, which has what's on in each millisecond.
pub fn painted(source: Signal, track: Track, size: Int) -> List<Cue?> {
  var cells = List<Cue?>.filled(size, none)
  for one in source.pulses {
    if one.cue.track == track {
      for time in one.start..one.end { cells[time] = one.cue }
    }
  }

  cells
}

// A log's file, with these times and names.
pub fn log_text(scans: [(Int, Str)]) -> Text {
  "time,signal\n" + scans.map(((time, name)) => "{time},{name}\n").join("")
}

// A log's file with 50,000 scans, which is as many as it may have.
pub fn full_log(headings: Str, row_at: fn(Int) -> Text) -> Text {
  var text = "{headings}\n"
  for index in 0..50_000 { text.add("{row_at(index)}\n") }
  text
}

// A good scan, a wrong item a second later, and another wrong item at this time.
pub fn repeat_at(time: Int) -> List<(Int, Str)> {
  [(0, "Good scan"), (1000, "Wrong item"), (time, "Wrong item")]
}

// In these, "E17" is unassigned, and "Idle" is assigned to "No signal".
pub fn replayed(text: Str, signals: [Signal]) -> Replay {
  log = read_log(text) catch _ { panic("the test's log is refused") }
  var assignments = Map<Text, Assignment>()
  assignments["Idle"] = :no_signal
  replay(log, meanings(log.names, signals, assignments), signals)
}
