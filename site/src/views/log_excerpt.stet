// The scan that's chosen from a log, among the others on its device.
import icons { Icon }
import ../rules/excerpt { excerpt_ms, reach_ms }
import ../rules/pulse { Track }
import ../rules/scan_result { Finding }
import ../rules/verdict { noticeable_ms }
import ../state/log
import ../state/player
import ../state/worker
import ./controls { ResultBadge }
import ./timeline { Band, Lane, Playhead, PulseBar, Timeline, TrackName }

fn explanation(finding: Finding) -> Text {
  other = finding.other_name(log.signals) else ""
  window = match finding.window_ms() {
    some(ms) => "its window of {ms} ms"
    none => "its window, which has no limit"
  }

  match finding.result {
    :dropped => "It never played, since “{other}” did."
    :confusable => "It matches “{other}” throughout {window}."
    :unnoticed => "It gives nothing on an unmuted track in {window}."
    :close => "It never differs from “{other}” for {noticeable_ms} ms without a break in {window}."
    :clear => "It can be told from every other signal in {window}."
  }
}

fn stop_playing() {
  if player.source == :log { player.stop() }
}

pub view Excerpt(finding: Finding) {
  live scan = finding.turn.scan
  live plays = excerpt.plays_around(log.replayed, @scan)
  live window_end = reach_ms + excerpt.time_held(finding.turn.fate, reach_ms)

  // The playback mustn't outlast what's drawn.
  task keep_playback_in_step {
    restart on @plays

    on_exit(() => stop_playing())
    await until false
  }

  fn toggle_playing() {
    if player.source == :log { player.stop() } else { player.perform(:log, @plays) }
  }

  <div id="excerpt" class="excerpt" role="group" aria-labelledby="excerpt-title" tabindex="-1">
    <div class="row">
      <h3 id="excerpt-title">"Row {@scan.row}: {finding.signal_name(log.signals)}"</h3>
      <ResultBadge result={finding.result}/>
    </div>
    <p class="explanation">
      "Scanned at {@scan.written_time}"
      if not @scan.device.is_empty() { " on {@scan.device}" }
      ". {explanation(finding)}"
    </p>
    <Timeline
      span={excerpt_ms}
      origin={reach_ms}
      role="img"
      aria-label="The device's second before the scan, and its second after"
    >
      for track in Track.all {
        <Lane is_muted={worker.muted.mutes(track)}>
          view label() { <TrackName track={track}/> }
          for index, pulse in excerpt.pulses_on(track, @plays) key index {
            <PulseBar pulse={pulse}/>
          }
        </Lane>
      }
      for is_dropped in [false, true] {
        for time in excerpt.marks(@plays, is_dropped) {
          <Band class="scan-mark" class.is-dropped={is_dropped} start={time} end={time}/>
        }
      }
      <Band class="this-scan" start={reach_ms} end={@window_end}>"Row {@scan.row}"</Band>
      <Playhead source={:log}/>
    </Timeline>
    <div class="row">
      <button on.click={toggle_playing()}>
        if player.source == :log {
          <Icon name={icons.square}/>
          "Stop the scans"
        } else {
          <Icon name={icons.play}/>
          "Play these scans"
        }
      </button>
      <p class="muted">
        "Each line is a scan, dotted if it's dropped. The bar below is the window."
      </p>
    </div>
  </div>
}
