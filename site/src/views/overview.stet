// The verdict at a glance, for each mix of senses that a worker may be left with.
import icons { Icon }
import ../rules/color { Color }
import ../rules/drops { Droppable }
import ../rules/log_line { LogLine }
import ../rules/wording
import ../state/document
import ../state/entries
import ../state/log
import ../state/report
import ../state/worker

// The report begins with its notes on unnoticed signals, and then has the pair that's compared.
fn show_why() {
  worker.mute(report.headline.muting)
  if report.headline.fault is some(:confusable(pair, _) | :close(pair)) {
    report.compare(pair.ids())
  }

  Window.scroll_to("report")
}

fn show_why_in_log() {
  if log.line is some(line) { worker.mute(line.outlook.muting) }
  Window.scroll_to("log")
}

pub view Overview() {
  live droppable = entries.held_during_press(report.droppable)
  live line = entries.held_during_press(log.line)

  <section id="overview" class="overview" aria-label="Overview">
    <VerdictLine class="headline" color={report.headline.color} on.why={show_why()}>
      <p role="status">{report.headline.sentence(document.current.gap)}</p>
    </VerdictLine>
    <div class="tiles" role="group" aria-label="What the worker can go by">
      for index, outlook in report.tile_outlooks key index {
        <button
          class="plain tile {mood(outlook.color())}"
          aria-pressed={outlook.muting == worker.muted}
          on.click={worker.mute(outlook.muting)}
        >
          <span>{wording.senses_left(outlook.muting)}</span>
          <strong>{wording.in_brief(outlook)}</strong>
        </button>
      }
    </div>
    if not @droppable.shown.is_empty() { <DroppableList listed={@droppable.shown}/> }
    if @line.shown is some(line) { <LogVerdict line={line}/> }
  </section>
}

table mood(color: Color) -> Literal {
  :red   => "is-alarming"
  :amber => "is-doubtful"
  :green => ""
}

// The headline, or the log's line. `described_by` is the id of the text that its button is about.
view VerdictLine(color: Color, children: view(), on.why, described_by: HtmlName? = none, ...div) {
  <div class="verdict-line {mood(color)}" ...>
    match color {
      :red => <Icon name={icons.triangle_alert}/>
      :amber => <Icon name={icons.circle_alert}/>
      :green => <Icon name={icons.circle_check}/>
    }
    children()
    if color != :green {
      <button class="small" aria-describedby={described_by} on.click={on.why()}>"See why"</button>
    }
  </div>
}

view LogVerdict(line: LogLine) {
  <VerdictLine
    class="log-line"
    color={line.color}
    described_by="log-verdict"
    on.why={show_why_in_log()}
  >
    <div id="log-verdict" role="status">
      <p>{line.sentence()}</p>
      if log.device_note is some(note) { <p class="device-note">{note}</p> }
    </div>
  </VerdictLine>
}

view DroppableList(listed: List<Droppable>) {
  <div class="droppable">
    <strong id="droppable-count">
      "{listed.size.with_noun("signal", "signals")} can be dropped"
    </strong>
    // A long list scrolls, so the keyboard has to reach it.
    <ul aria-labelledby="droppable-count" tabindex="0">
      for it in listed key it.signal.id {
        <li>{it.signal.name}<span class="muted">", held off by {it.holder.name}"</span></li>
      }
    </ul>
  </div>
}
