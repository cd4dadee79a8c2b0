// The test bench, which stays in view: the handset, and the conditions that it's used in.
import icons { Icon }
import ../state/player { Speed }
import ./handset { Handset }

pub view Bench() {
  <aside class="bench dark" aria-label="Test bench">
    <div class="stand">
      <div class="holder" class.floats={player.source is not none | some(:burst)}><Handset/></div>
    </div>
    <div class="settings">
      <Transport/>
    </div>
  </aside>
}

view Transport() {
  <div class="transport">
    <button
      class="play-burst"
      disabled={player.burst_plays.is_empty()}
      on.click={player.toggle_burst()}
    >
      if player.source == :burst {
        <Icon name={icons.square}/>
        "Stop"
      } else {
        <Icon name={icons.play}/>
        "Play the burst"
      }
    </button>
    <div class="segmented" role="group" aria-label="Playback speed">
      for speed in Speed.all {
        <button aria-pressed={player.speed == speed} on.click={player.set_speed(speed)}>
          {speed.label}
        </button>
      }
    </div>
  </div>
}
