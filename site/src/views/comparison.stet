// Two signals, one above the other, with the times at which they differ.
import icons { Icon }
import ../rules/burst
import ../rules/compare
import ../rules/pulse { Track }
import ../rules/scale
import ../rules/signal { Signal }
import ../rules/verdict { Pair }
import ../rules/wording
import ../state/document
import ../state/player
import ../state/selection
import ../state/worker
import ./blind_test { BlindTest }
import ./controls { IconButton, VerdictBadge }
import ./timeline { Band, Lane, Playhead, PulseBar, Timeline, TrackName }

pub view Comparison(pair: Pair) {
  live gap = document.current.gap
  live span = scale.span_for(max(max(pair.first.length, pair.second.length), @gap))

  <div id="comparison" class="comparison">
    <div class="row"><h3>{wording.names(pair)}</h3><VerdictBadge verdict={pair.verdict}/></div>
    <p class="explanation">{wording.explanation(pair, @gap)}</p>
    <Timeline span={@span}>
      <SignalLanes signal={pair.first}/>
      <SignalLanes signal={pair.second}/>
      <Lane class="differences">
        view label() { "Differ" }
        for stretch in compare.differences(pair.first, pair.second, worker.muted)
            key stretch.start {
          <div class="difference" style.--start={stretch.start} style.--end={stretch.end}></div>
        }
      </Lane>
      <Band class="next-scan lost" start={@gap} end={@span}>"Next scan"</Band>
      <Playhead source={:comparison}/>
    </Timeline>
    <BlindTest pair={pair}/>
  </div>
}

view SignalLanes(signal: Signal) {
  fn play_cut_short() {
    player.perform(:comparison, [burst.alone(signal, document.current.gap)])
  }

  fn open_in_editor() {
    selection.choose_signal(signal.id)
    Window.scroll_to("editor")
  }

  <div class="caption">
    <strong>{signal.name}</strong>
    <IconButton
      class="small"
      label="Play {signal.name} up to the next scan"
      on.click={play_cut_short()}
    >
      <Icon name={icons.play}/>
    </IconButton>
    <IconButton class="small" label="Edit {signal.name}" on.click={open_in_editor()}>
      <Icon name={icons.pencil}/>
    </IconButton>
  </div>
  for track in Track.all {
    if worker.muted.mutes(track) { continue }
    <Lane>
      view label() { <TrackName track={track}/> }
      for index, pulse in signal.pulses key index {
        if pulse.cue.track == track { <PulseBar pulse={pulse}/> }
      }
    </Lane>
  }
}
