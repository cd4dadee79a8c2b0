// What the device's own speaker and motor have to do, to imitate the scanner.
import ./burst { Play }
import ./muting { Muting }
import ./pulse { Cue }

// A beep or a buzz, in real milliseconds from now.
pub data Note { cue: Cue, start: Int, end: Int }

// What's left to hear and feel of `plays` at the time `now`, in order.
pub fn notes(plays: [Play], muted: Muting, now: Int, slowdown: Int) -> List<Note> {
  var left = List<Note>()
  for play in plays {
    for given in play.pulses() {
      (start, end) = (play.start + given.start - now, play.start + given.end - now)
      if given.cue.track == :light or muted.mutes(given.cue.track) or end <= 0 { continue }
      left.push(Note { cue: given.cue, start: max(start, 0) * slowdown, end: end * slowdown })
    }
  }

  left.sorted_by(note => note.start)
}

// A phone takes its vibration as times that go on, off, on and so forth. Chromium quietly drops
// any after the 99th.
pub type Pattern = List<Int> where it.size <= 99

pub fn vibration_pattern(in_order: [Note]) -> List<Int> {
  var pattern: List<Int> = [0], last_end = 0
  for note in in_order {
    if note.cue.track != :vibration { continue }
    pattern.extend([note.start - last_end, note.end - note.start])
    last_end = note.end
  }

  pattern
}

test "a vibration pattern leaves out the beeps" {
  buzzes = [
    Note { cue: :soft, start: 20, end: 50 },
    Note { cue: :high, start: 30, end: 90 },
    Note { cue: :strong, start: 120, end: 220 },
  ]
  expect vibration_pattern(buzzes) == [0, 20, 30, 70, 100]
}
