// The chosen signal's pulses, on a lane for each track.
import ../rules/pulse { Pulse, Track }
import ../rules/scale
import ../state/document
import ../state/selection
import ./timeline { Band, Lane, PulseBar, Timeline, TrackName }

// All the signals share a scale, so that they can be compared by flipping between them.
live longest = document.current.signals.map(signal => signal.length).max() else 0
live span = scale.span_for(max(@longest, document.current.gap))

fn describe(pulse: Pulse) -> Text { "{pulse.cue.label}, {pulse.start} to {pulse.end} ms" }

pub view PulseLanes() {
  <Timeline class="pulse-lanes" span={@span}>
    for track in Track.all { <TrackLane track={track}/> }
    <Band class="after-end" start={selection.chosen.length} end={@span}/>
    <Band class="next-scan" start={document.current.gap} end={@span}>"Next scan"</Band>
  </Timeline>
}

view TrackLane(track: Track) {
  <Lane id="lane-{track.name}">
    view label() { <TrackName track={track}/> }
    for index, pulse in selection.chosen.pulses key index {
      if pulse.cue.track != track { continue }
      <PulseBar pulse={pulse} role="img" aria-label={describe(pulse)}/>
    }
  </Lane>
}
