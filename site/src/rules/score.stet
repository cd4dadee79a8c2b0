// What the device's own speaker and motor have to do, to imitate the scanner.
import ./burst { Play }
import ./muting { Muting }
import ./pulse { Cue }

// A beep or a buzz, in real milliseconds from now.
pub data Note { cue: Cue, start: Int, end: Int }

// What's left to hear and feel of `plays` at the time `now`, in order.
pub fn notes(plays: [Play], muted: Muting, now: Int, slowdown: Int) -> List<Note> {
  var left = List<Note>()
  for play in plays {
    for given in play.pulses() {
      (start, end) = (play.start + given.start - now, play.start + given.end - now)
      if given.cue.track == :light or muted.mutes(given.cue.track) or end <= 0 { continue }
      left.push(Note { cue: given.cue, start: max(start, 0) * slowdown, end: end * slowdown })
    }
  }

  left.sorted_by(note => note.start)
}

// A phone takes its vibration as times that go on, off, on and so forth. Chromium quietly drops
// any after the 99th.
pub type Pattern = List<Int> where it.size <= 99

// The motor falls behind during a long pattern. This is even, so that a full pattern ends in a
// pause, and the next one doesn't clip a buzz if it comes a little early.
const times_per_pattern = 10

// Each is to be started as the one before it ends. With no buzzes, there's one that stops the
// motor.
pub fn vibration_patterns(in_order: [Note]) -> List<Pattern> {
  var patterns = List<Pattern>(), times: List<Int> = [0], last_end = 0
  for note in in_order {
    if note.cue.track != :vibration { continue }
    times.push(note.start - last_end)
    if times.size >= times_per_pattern {
      patterns.push(times)
      times = []
    }

    times.push(note.end - note.start)
    last_end = note.end
  }

  patterns.push(times)
  patterns
}

test "a vibration pattern leaves out the beeps" {
  buzzes = [
    Note { cue: :soft, start: 20, end: 50 },
    Note { cue: :high, start: 30, end: 90 },
    Note { cue: :strong, start: 120, end: 220 },
  ]
  expect vibration_patterns(buzzes) == [[0, 20, 30, 70, 100]]
}
