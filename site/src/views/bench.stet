// The test bench, which stays in view: the handset, and the conditions that it's used in.
import icons { Icon }
import ../rules/burst { max_gap, min_gap }
import ../rules/pulse { Track }
import ../state/document
import ../state/pace
import ../state/player { Speed }
import ../state/worker
import ./handset { Handset }

pub view Bench() {
  // On a narrow screen the handset floats over the panel that's playing, and lingers afterward.
  var is_floating = false

  task follow_playback {
    restart on player.source

    if player.source is none { await sleep(1.5s) }
    @is_floating = player.source is not none | some(:burst)
  }

  <aside class="bench dark" aria-label="Test bench">
    <div class="stand">
      <div class="holder" class.floats={@is_floating}><Handset/></div>
    </div>
    <div class="settings">
      <Transport/>
      <Gear/>
      <Pace/>
    </div>
  </aside>
}

fn toggle_burst() {
  player.toggle_burst()

  // Only a wide screen has room for the burst's timeline beside the handset.
  if player.source == :burst and Window.matches_media("(min-width: 960px)") {
    Window.scroll_into_view("burst")
  }
}

view Transport() {
  <div class="transport">
    <button class="play-burst" disabled={player.burst_plays.is_empty()} on.click={toggle_burst()}>
      if player.source == :burst {
        <Icon name={icons.square}/>
        "Stop"
      } else {
        <Icon name={icons.play}/>
        "Play the burst"
      }
    </button>
    <div class="segmented" role="group" aria-label="Playback speed">
      for speed in Speed.all {
        <button aria-pressed={player.speed == speed} on.click={player.set_speed(speed)}>
          {speed.label}
        </button>
      }
    </div>
    <label>
      <input
        type="checkbox"
        data-tip="Beeps through your speaker, with a low hum for each buzz"
        checked={player.has_sound}
        on.change={player.set_sound(checked)}
      />
      "Sound"
    </label>
  </div>
}

table hindrance(track: Track) -> Str {
  :light     => "Looking away"
  :tone      => "Earplugs"
  :vibration => "Gloves"
}

view Gear() {
  <div class="gear" role="group" aria-label="Muted tracks">
    for track in Track.all {
      <label>
        <input
          type="checkbox"
          role="switch"
          aria-label={hindrance(track)}
          checked={worker.muted.mutes(track)}
          on.change={worker.toggle(track)}
        />
        <span>{hindrance(track)}</span>
        <span class="aside">"mutes {track.name}"</span>
      </label>
    }
  </div>
}

view Pace() {
  live gap: Int = document.current.gap

  <label class="pace">
    <span>"A scan every " <strong>"{@gap} ms"</strong></span>
    <span class="aside">"{(1000.0 / F64(@gap)).to_fixed(1)} a second"</span>
    <input
      key={pace.cancellations}
      type="range"
      aria-label="Time between scans"
      min={min_gap}
      max={max_gap}
      step="10"
      value={@gap}
      on.pointerdown={pace.press(event)}
      on.input={pace.slide_to(value)}
      on.change={pace.keep_unless_touched()}
      on.pointerup={pace.release()}
      on.pointercancel={pace.cancel()}
    />
  </label>
}
