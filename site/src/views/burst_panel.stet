// The burst of scans, and what becomes of each one's signal.
import icons { Icon }
import extra/sortable { Sortable }
import widgets/menus
import ../rules/burst { Play }
import ../rules/pulse { Track }
import ../rules/scale
import ../state/document
import ../state/player
import ../state/worker
import ./controls { IconButton }
import ./timeline { Band, Lane, Playhead, PulseBar, Timeline, TrackName }

data Card { key scan_id: Int, number: Int, play: Play }

live cards = List.filled_by(player.burst_plays.size, index => Card {
  scan_id: document.current.scans[index].id,
  number: index + 1,
  play: player.burst_plays[index],
})

fn summary(plays: [Play]) -> Text {
  if plays.is_empty() {
    return "Add some scans to see how their signals run into each other."
  }

  cut_off = plays.count(play => play.outcome() == :cut_off)
  dropped = plays.count(play => play.outcome() == :dropped)
  "{plays.size.with_noun("scan", "scans")}: {cut_off} cut off, {dropped} dropped"
}

fn fate(play: Play) -> Text {
  match play.outcome() {
    :whole => "Plays in full"
    :cut_off => "Cut at {play.duration()} ms"
    :dropped => "Dropped"
  }
}

pub view BurstPanel() {
  <section id="burst" class="card panel" aria-label="Burst">
    <header><h2>"Burst"</h2><p>{summary(player.burst_plays)}</p><AddScan/></header>
    if not @cards.is_empty() {
      <BurstLanes/>
      <Sortable
        class="scans"
        label="Scans"
        items={@cards}
        flow={:across}
        id={card => card.scan_id}
        name={card => "scan {card.number}"}
        on.move={document.change(profile => profile.move_scan(value.id, value.before))}
      >
        view row(card) { <ScanCard card={card}/> }
      </Sortable>
      <p class="muted">
        "A scan cuts off a signal of the same or a lower priority. "
        "If a higher one is playing, the new signal is dropped."
      </p>
    }
  </section>
}

view AddScan() {
  <menus.Menu class="small">
    view label() { <Icon name={icons.plus}/> "Add a scan" }
    for signal in document.current.signals {
      <menus.MenuItem on.click={document.change(profile => profile.add_scan(signal.id))}>
        {signal.name}
      </menus.MenuItem>
    }
  </menus.Menu>
}

view BurstLanes() {
  <Timeline
    span={scale.span_for(burst.last_end(player.burst_plays))}
    role="img"
    aria-label="The burst as it plays"
  >
    for track in Track.all {
      <Lane id="burst-{track.name}" is_muted={worker.muted.mutes(track)}>
        view label() { <TrackName track={track}/> }
        for card in @cards {
          for index, pulse in card.play.pulses() key index {
            if pulse.cue.track == track { <PulseBar pulse={pulse} offset={card.play.start}/> }
          }
        }
      </Lane>
    }
    for card in @cards {
      <Band
        class="scan-mark is-{card.play.outcome().name}"
        start={card.play.start}
        end={card.play.end}
      >
        "{card.number}"
      </Band>
    }
    <Playhead source={:burst}/>
  </Timeline>
}

view ScanCard(card: Card) {
  live is_playing = player.source == :burst and card.play.start <= player.now < card.play.end

  <div class="scan is-{card.play.outcome().name}" class.is-playing={@is_playing}>
    <span class="scan-number">"{card.number}"</span>
    <div><strong>{card.play.signal.name}</strong><span class="fate">{fate(card.play)}</span></div>
    <IconButton
      class="small"
      label="Remove scan {card.number}"
      on.click={document.change(profile => profile.remove_scan(card.scan_id))}
    >
      <Icon name={icons.x}/>
    </IconButton>
  </div>
}
