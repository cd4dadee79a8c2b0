import ./pulse { Cue, Pulse }
import ./signal { Length, Priority, Signal }

pub fn signal_of(
  pulses: [(Cue, Int, Int)],
  length: Length = 1,
  priority: Priority = :normal,
) -> Signal {
  var made = Signal(0, "Test", priority, length)
  for (cue, start, end) in pulses {
    made.add_pulse(Pulse { cue, start, end }) catch _ { panic("the test's pulses don't fit") }
  }

  made
}
