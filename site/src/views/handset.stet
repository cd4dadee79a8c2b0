// The drawn scanner, which lights up, beeps and shakes with whatever is playing.
import ../rules/pulse { Track }
import ../state/player

const beam_ms = 45

live cues = Track.all.filter_map(track => player.output(track))
live description = if @cues.is_empty() { "still" } else { @cues.map(cue => cue.label).join(", ") }
live is_scanning = player.plays.any(play => play.start <= player.now < play.start + beam_ms)

pub view Handset() {
  <svg class="handset" viewBox="0 0 260 370" role="img" aria-label="Handset: {@description}">
    <Barcode/>
    if @is_scanning { <path class="beam" d="M112 66 72 20h116l-40 46z"/> }
    if player.output(:tone) is some(cue) {
      <g class="waves cue-{cue.name}">
        <path d="M46 88q-9 16 0 32M34 78q-15 26 0 52M22 68q-21 36 0 72"/>
        <path d="M214 88q9 16 0 32M226 78q15 26 0 52M238 68q21 36 0 72"/>
      </g>
    }
    if player.output(:vibration) is some(cue) {
      <g class="tremors cue-{cue.name}">
        <path d="m58 250-8 10 8 10-8 10 8 10-8 10 8 10-8 10M202 250l8 10-8 10 8 10-8 10 8 10-8 10 8 10"/>
        if cue == :strong {
          <path d="m38 260-8 10 8 10-8 10 8 10-8 10M222 260l8 10-8 10 8 10-8 10 8 10"/>
        }
      </g>
    }
    <g class="shake-{player.output(:vibration)?.name else "off"}">
      <Casing/>
      if player.output(:light) is some(cue) {
        <rect class="lamp cue-{cue.name}" x="84" y="81" width="92" height="14" rx="7"/>
      }
      <Screen/>
      <Keypad/>
    </g>
  </svg>
}

view Barcode() {
  <rect x="82" y="2" width="96" height="36" rx="3" fill="#e9e6dc"/>
  <path
    d="M90 20h80"
    stroke="#14171c"
    stroke-width="24"
    stroke-dasharray="2 2 4 1 1 3 5 2 1 1 3 2 2 3"
  />
}

view Casing() {
  <rect x="104" y="58" width="52" height="14" rx="4" fill="#7a1f24"/>
  <rect x="52" y="150" width="156" height="44" rx="5" fill="#59616e"/>
  <path
    d="M84 66h92q26 0 26 26v104q0 16-7 28t-7 28v84q0 30-30 30h-56q-30 0-30-30v-84q0-16-7-28t-7-28V92q0-26 26-26z"
    fill="#f7c325"
  />
  <path
    d="M86 73h88q21 0 21 21v102q0 14-7 26t-7 30v82q0 25-25 25h-52q-25 0-25-25v-82q0-18-7-30t-7-26V94q0-21 21-21z"
    fill="#2c313a"
  />
  <rect x="84" y="81" width="92" height="14" rx="7" fill="#454c58"/>
  <path
    d="M106 104h49"
    stroke="#0d0f13"
    stroke-width="4"
    stroke-linecap="round"
    stroke-dasharray="0 8"
  />
}

view Screen() {
  <rect x="75" y="113" width="110" height="92" rx="6" fill="#0c1418" stroke="#454c58"/>
  <foreignObject x="78" y="116" width="104" height="86">
    <div class="screen">
      if player.source == :blind_test {
        <strong>"?"</strong>
      } else if player.playing is some(play) {
        <strong>{play.signal.name}</strong>
        <span>"{play.signal.priority.label} priority"</span>
      } else {
        <span>"Ready"</span>
      }
    </div>
  </foreignObject>
}

view Keypad() {
  <rect
    class="trigger"
    class.is-pressed={@is_scanning}
    x="100"
    y="216"
    width="60"
    height="24"
    rx="12"
  />
  <text class="trigger-label" x="130" y="232">"SCAN"</text>
  for index, key in "1 2 3 4 5 6 7 8 9 * 0 #".words().list() key index {
    (x, y) = (104 + index % 3 * 26, 260 + index / 3 * 24)
    <rect x={x - 11} y={y - 9} width="22" height="18" rx="5" fill="#454c58"/>
    <text class="key-label" x={x} y={y + 3}>{key}</text>
  }
}
