// The verdict at a glance, for each mix of senses that a worker may be left with.
import icons { Icon }
import ../rules/drops { Droppable }
import ../rules/log_line { LogLine }
import ../rules/wording
import ../state/document
import ../state/entries
import ../state/log
import ../state/report
import ../state/worker

// The report begins with its notes on unnoticed signals, and then has the pair that's compared.
fn show_why() {
  outlook = report.most_pressing else return
  worker.mute(outlook.muting)
  names_a_pair = outlook.confusable > 0 or outlook.unnoticed == 0
  if names_a_pair and outlook.worst is some(pair) { report.compare(pair.ids()) }
  Window.scroll_to("report")
}

pub view Overview() {
  live is_alarming = report.most_pressing is some(outlook) and outlook.confusable > 0
  live droppable = entries.held_during_press(report.droppable)
  live line = entries.held_during_press(log.line)

  <section id="overview" class="overview" aria-label="Overview">
    <div
      class="headline"
      class.is-doubtful={report.most_pressing is not none and not @is_alarming}
      class.is-alarming={@is_alarming}
    >
      if report.most_pressing is some(outlook) and wording.warning(outlook) is some(sentence) {
        <Icon name={if @is_alarming { icons.triangle_alert } else { icons.circle_alert }}/>
        <p role="status">{sentence}</p>
        <button class="small" on.click={show_why()}>"See why"</button>
      } else {
        <Icon name={icons.circle_check}/>
        <p role="status">
          "Every pair differs within {document.current.gap} ms, by any one sense."
        </p>
      }
    </div>
    <div class="tiles" role="group" aria-label="What the worker can go by">
      for index, outlook in report.tile_outlooks key index {
        <button
          class="plain tile"
          class.is-doubtful={outlook.close + outlook.unnoticed > 0}
          class.is-alarming={outlook.confusable > 0}
          aria-pressed={outlook.muting == worker.muted}
          on.click={worker.mute(outlook.muting)}
        >
          <span>{wording.senses_left(outlook.muting)}</span>
          <strong>{wording.in_brief(outlook)}</strong>
        </button>
      }
    </div>
    if not @droppable.shown.is_empty() { <DroppableList listed={@droppable.shown}/> }
    if @line.shown is some(line) { <LogVerdict line={line}/> }
  </section>
}

fn show_why_in_log() {
  if log.line is some(line) { worker.mute(line.outlook.muting) }
  Window.scroll_to("log")
}

view LogVerdict(line: LogLine) {
  <div
    class="log-line"
    class.is-doubtful={line.color == :amber}
    class.is-alarming={line.color == :red}
  >
    match line.color {
      :red => <Icon name={icons.triangle_alert}/>
      :amber => <Icon name={icons.circle_alert}/>
      :green => <Icon name={icons.circle_check}/>
    }
    <div id="log-verdict" role="status">
      <p>{line.sentence()}</p>
      if log.device_note is some(note) { <p class="device-note">{note}</p> }
    </div>
    if line.color != :green {
      <button class="small" aria-describedby="log-verdict" on.click={show_why_in_log()}>
        "See why"
      </button>
    }
  </div>
}

view DroppableList(listed: List<Droppable>) {
  <div class="droppable">
    <strong id="droppable-count">
      "{listed.size.with_noun("signal", "signals")} can be dropped"
    </strong>
    // A long list scrolls, so the keyboard has to reach it.
    <ul aria-labelledby="droppable-count" tabindex="0">
      for it in listed key it.signal.id {
        <li>{it.signal.name}<span class="muted">", held off by {it.holder.name}"</span></li>
      }
    </ul>
  </div>
}
