// The chosen signal's pulses, on a lane for each track.
import icons { Icon }
import widgets/toasts
import ../rules/gesture { Grip, snap_ms }
import ../rules/pulse { Pulse, Track }
import ../rules/scale
import ../state/document
import ../state/dragging
import ../state/entries
import ../state/held_keys
import ../state/selection
import ../state/worker
import ./controls { IconButton }
import ./timeline { Band, Lane, Playhead, PulseBar, Timeline, TrackName }

const edge_pixels = 8.0

// All the signals share a scale, so that they can be compared by flipping between them. It ignores
// a drag's draft, so that it holds still under the pointer.
live longest = document.saved.signals.map(signal => signal.length).max() else 0
live span = scale.span_for(max(@longest, document.current.gap))

fn describe(pulse: Pulse) -> Text { "{pulse.cue.label}, {pulse.start} to {pulse.end} ms" }

fn append_pulse(track: Track) {
  match gesture.appended(selection.chosen, track) {
    some(added) => selection.add_pulse(added)
    none => toasts.show("There's no room left on this track.", kind: :warning)
  }
}

fn nudge(grip: Grip, by_ms: Int) {
  held = selection.chosen_pulse else return
  held_keys.hold()
  selection.replace_pulse(gesture.dragged(selection.chosen, held, grip, by_ms))
}

fn press_key(event: KeyEvent) {
  if event.key == "Escape" { dragging.cancel() }
  if selection.chosen_pulse is none or dragging.is_under_way or event.alt or event.meta { return }
  if event.key is not "ArrowLeft" | "ArrowRight" | "Delete" | "Backspace" { return }
  event.prevent_default()
  grip: Grip = if event.shift { :end } else { :whole }
  match event.key {
    "ArrowLeft" => nudge(grip, -snap_ms)
    "ArrowRight" => nudge(grip, snap_ms)
    else => {
      selection.delete_pulse()

      // Otherwise the next pulse would inherit the focus without being chosen.
      Window.focus("pulse-lanes")
    }
  }
}

// Tab can't get there, since it chooses each later pulse on the way.
fn go_to_fields(index: Int) {
  selection.choose_pulse(index)
  Window.focus("pulse-fields")
}

fn grab_pulse(event: PointerEvent, index: Int) {
  edge = min(edge_pixels, event.width / 3.0)
  grip: Grip = if event.x < edge {
    :start
  } else if event.x > event.width - edge {
    :end
  } else {
    :whole
  }

  dragging.begin(:reshape(index, grip), event)
}

fn press_lane(event: PointerEvent, track: Track) {
  from = (event.x / event.width * F64(@span)).to_int_clamped(0, @span)

  // A beep is drawn at its pitch, so a press may be within its time and still miss its bar.
  match selection.chosen.pulses.find_where(pulse => pulse.is_on(track, from)) {
    some(index) => dragging.begin(:reshape(index, :whole), event)
    none => dragging.begin(:draw(track, from), event)
  }
}

pub view PulseLanes() {
  <Timeline
    id="pulse-lanes"
    class="pulse-lanes"
    tabindex="-1"
    on.keydown={press_key(event)}
    span={@span}
  >
    for track in Track.all { <TrackLane track={track}/> }
    <Band class="after-end" start={selection.chosen.length} end={@span}/>
    <Band class="next-scan" start={document.current.gap} end={@span}>"Next scan"</Band>
    <Playhead source={:editor}/>
  </Timeline>
}

view TrackLane(track: Track) {
  <Lane
    id="lane-{track.name}"
    class="drawable"
    is_muted={worker.muted.mutes(track)}
    on.pointerdown={if event.target_is_self { press_lane(event, track) }}
    on.pointermove={dragging.follow(event, F64(@span) / event.width)}
    on.pointerup={dragging.finish(event)}
    on.pointercancel={dragging.cancel()}
    on.touchend={entries.drop_stray_click(event)}
  >
    view label() {
      <TrackName track={track}/>
      <IconButton
        class="small add-pulse"
        label="Add a {track.name} pulse"
        on.click={append_pulse(track)}
      >
        <Icon name={icons.plus}/>
      </IconButton>
    }
    for index, pulse in selection.chosen.pulses key index {
      if pulse.cue.track != track { continue }
      <PulseBar
        pulse={pulse}
        id="pulse-{index}"
        class="editable"
        role="button"
        tabindex="0"
        aria-label={describe(pulse)}
        aria-pressed={selection.pulse_index == index}
        on.focus={selection.choose_pulse(index)}
        on.keydown.enter.prevent={go_to_fields(index)}
        on.keydown.space.prevent={go_to_fields(index)}
        on.pointerdown={grab_pulse(event, index)}
      />
    }
  </Lane>
}
