// The pieces that every timeline is drawn from. Each gives its times to the style sheet in
// milliseconds, and the sheet places it along the timeline's span.
import icons { Icon }
import ../rules/pulse { Pulse, Track }
import ../rules/scale
import ../state/player { Source }

// The ruler counts from `origin`, which has to fall on a tick.
pub view Timeline(span: Int, children: view(), origin: Int = 0, ...div) {
  live step = scale.tick_step(span)

  <div class="timeline" style.--span={span} style.--step={@step} ...>
    <div class="ruler" aria-hidden="true">
      <span class="unit">"ms"</span>
      for tick in 0..span.ceil_div(@step) {
        time = tick * @step - origin
        <span class="tick" class.is-minor={time % (2 * @step) != 0} style.--start={tick * @step}>
          "{time}"
        </span>
      }
    </div>
    children()
  </div>
}

// Other attributes and handlers go to the strip that the pulses lie on.
pub view Lane(label: view(), children: view(), is_muted: Bool = false, ...div) {
  <div class="lane" class.is-muted={is_muted}>
    <div class="lane-label">label()</div>
    <div class="strip" ...>children()</div>
  </div>
}

pub view TrackName(track: Track) {
  match track {
    :light => <Icon name={icons.lightbulb}/>
    :tone => <Icon name={icons.volume_2}/>
    :vibration => <Icon name={icons.vibrate}/>
  }
  <span class="track-name">{track.label}</span>
}

pub view PulseBar(pulse: Pulse, offset: Int = 0, ...div) {
  <div
    class="pulse cue-{pulse.cue.name}"
    style.--start={offset + pulse.start}
    style.--end={offset + pulse.end}
    ...
  >
    <span>{pulse.cue.name}</span>
  </div>
}

// A stretch of time that's marked across all the lanes.
pub view Band(start: Int, end: Int, children: view(), ...div) {
  <div class="band" style.--start={start} style.--end={end} ...><span>children()</span></div>
}

pub view Playhead(source: Source) {
  if player.source == source {
    <Band class="playhead" start={player.now} end={player.now}/>
  }
}
