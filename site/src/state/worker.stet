// What the imagined worker can't notice.
import ../rules/muting { Muting }
import ../rules/pulse { Track }

pub var muted = Muting {}

pub fn toggle(track: Track) { @muted = @muted.toggled(track) }
pub fn mute(tracks: Muting) { @muted = tracks }
