// Whether a worker could miss a signal altogether.
import ./burst { Gap }
import ./muting { Muting }
import ./signal { Signal }

pub spec fn gives_nothing(signal: Signal, muting: Muting, gap: Gap) -> Bool {
  every time in 0..gap {
    (muting.light or signal.cue_at(:light, time) is none)
      and (muting.tone or signal.cue_at(:tone, time) is none)
      and (muting.vibration or signal.cue_at(:vibration, time) is none)
  }
}

// Whether the next scan can come before the signal has given anything on an unmuted track.
pub fn goes_unnoticed(signal: Signal, muting: Muting, gap: Gap) -> Bool {
  claim result == gives_nothing(signal, muting, gap)

  prove every pulse in signal.pulses { signal.cue_at(pulse.cue.track, pulse.start) is not none }
  signal.pulses.all(pulse => muting.mutes(pulse.cue.track) or pulse.start >= gap)
}
