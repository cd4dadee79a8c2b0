// Which tracks a worker can't notice.
import ./pulse { Track }

pub data Muting { light: Bool = false, tone: Bool = false, vibration: Bool = false }

pub fn Muting.mutes(self, track: Track) -> Bool {
  match track {
    :light => @light
    :tone => @tone
    :vibration => @vibration
  }
}

pub fn Muting.toggled(self, track: Track) -> Muting {
  claim every other: Track { (result.mutes(other) != @mutes(other)) == (other == track) }

  match track {
    :light => Muting { ..self, light: not @light }
    :tone => Muting { ..self, tone: not @tone }
    :vibration => Muting { ..self, vibration: not @vibration }
  }
}

// Every muting that leaves a worker something to go by, from the mildest to the harshest.
pub const conditions = [
  Muting {},
  Muting { light: true },
  Muting { tone: true },
  Muting { vibration: true },
  Muting { tone: true, vibration: true },
  Muting { light: true, vibration: true },
  Muting { light: true, tone: true },
]

claim conditions.size == 7

claim every muting: Muting {
  conditions.has(muting) == not (muting.light and muting.tone and muting.vibration)
}
