// The chosen pulse's cue and exact times.
import icons { Icon }
import widgets/toasts
import ../rules/pulse { Cue, Pulse, max_length }
import ../state/selection
import ./controls { IconButton, MsField }

fn set_times(cue: Cue, start: Int, duration: Int) {
  end = start.checked_add(duration)
  if end is some(time) and Pulse.between(cue, start, time) is some(changed) {
    selection.replace_pulse(changed)
  } else {
    toasts.show("A pulse lasts at least 1 ms, between 0 and {max_length} ms.", kind: :warning)
  }
}

pub view PulseFields(chosen: Pulse) {
  <div class="segmented" role="group" aria-label="Kind of pulse">
    for cue in Cue.all {
      if cue.track != chosen.cue.track { continue }
      <button
        aria-pressed={cue == chosen.cue}
        on.click={selection.replace_pulse(Pulse { ..chosen, cue })}
      >
        <span class="swatch cue-{cue.name}"></span>
        {cue.name}
      </button>
    }
  </div>
  <MsField
    label="Starts at"
    ms={chosen.start}
    on.set={set_times(chosen.cue, value, chosen.duration())}
  />
  <MsField
    label="Lasts"
    ms={chosen.duration()}
    on.set={set_times(chosen.cue, chosen.start, value)}
  />
  <IconButton label="Delete pulse" on.click={selection.delete_pulse()}>
    <Icon name={icons.eraser}/>
  </IconButton>
}
