import ./burst { play_burst, playing_at }
import ./helpers { SmallMs, Sketch, sketched }
import ./pulse { Track }
import ./signal { Priority }

type Scans = List<(Sketch, Priority)> where it.size <= 4

test "the speaker gives what the handset shows" (scans: Scans, muted: Muting, tens: SmallMs) {
  signals = scans.map(((sketch, priority)) => sketched(sketch, unit_ms: 5, priority: priority))
  (plays, now) = (play_burst(signals, 50), tens * 10)
  left = notes(plays, muted, now, 1)
  for track in Track.all {
    is_heard = track != :light and not muted.mutes(track)
    for time in 0..300 {
      shown = playing_at(plays, now + time)
          .map(play => play.signal.cue_at(track, now + time - play.start))
        else none
      heard = left.filter(note => note.cue.track == track and note.start <= time < note.end)
      expect heard.size <= 1 and heard.first()?.cue == if is_heard { shown } else { none }
    }
  }

  expect vibration_patterns(left).all(pattern => pattern.all(ms => ms >= 0))
}
