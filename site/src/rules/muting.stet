// Which tracks a worker can't notice.
import ./pulse { Track }

pub data Muting { light: Bool = false, tone: Bool = false, vibration: Bool = false }

pub fn Muting.mutes(self, track: Track) -> Bool {
  match track {
    :light => @light
    :tone => @tone
    :vibration => @vibration
  }
}

pub fn Muting.toggled(self, track: Track) -> Muting {
  claim every other: Track { (result.mutes(other) != @mutes(other)) == (other == track) }

  match track {
    :light => Muting { ..self, light: not @light }
    :tone => Muting { ..self, tone: not @tone }
    :vibration => Muting { ..self, vibration: not @vibration }
  }
}

// The overview has a tile for each muting that leaves a worker something to go by. They go from the
// mildest to the harshest.
pub const tiles = [
  Muting {},
  Muting { light: true },
  Muting { tone: true },
  Muting { vibration: true },
  Muting { tone: true, vibration: true },
  Muting { light: true, vibration: true },
  Muting { light: true, tone: true },
]

claim tiles.size == 7

claim every muting: Muting {
  tiles.has(muting) == not (muting.light and muting.tone and muting.vibration)
}
