// What the plain models know of a worker's senses. This is written from README.md, and mustn't use
// the page's own tiles, words or muting.
import ../rules/helpers { painted }
import ../rules/muting { Muting }
import ../rules/pulse { Cue }
import ../rules/signal { Signal }

pub const tiles: List<(Text, Muting)> = [
  ("All senses", Muting {}),
  ("Ear and feel", Muting { light: true }),
  ("Eye and feel", Muting { tone: true }),
  ("Eye and ear", Muting { vibration: true }),
  ("Eye alone", Muting { tone: true, vibration: true }),
  ("Ear alone", Muting { light: true, vibration: true }),
  ("Feel alone", Muting { light: true, tone: true }),
]

// How a sentence about a worker with this muting begins.
pub fn opening(muted: Muting) -> Text {
  match tiles.first_where(((_, other)) => other == muted) {
    some((senses, _)) => "By {senses.lower_ascii()}"
    none => "With every track muted"
  }
}

// What a worker gets in one millisecond.
pub data Sensed { light: Cue? = none, tone: Cue? = none, vibration: Cue? = none }

pub const nothing = Sensed {}

// What a worker gets from a signal, in each millisecond before `horizon`.
pub fn sensed(signal: Signal, muted: Muting, horizon: Int) -> List<Sensed> {
  light = painted(signal, :light, horizon)
  tone = painted(signal, :tone, horizon)
  vibration = painted(signal, :vibration, horizon)
  List.filled_by(horizon, time => Sensed {
    light: if muted.light { none } else { light[time] },
    tone: if muted.tone { none } else { tone[time] },
    vibration: if muted.vibration { none } else { vibration[time] },
  })
}
