// The pulse tables, to read and to download.
import icons { Icon }
import extra/data_table
import widgets/dialog
import widgets/tabs
import ../rules/pulse { Track }
import ../rules/pulse_table { Row, State }
import ../rules/rounding { TimeStep }
import ../rules/setbacks { setbacks }
import ../rules/signal { Signal }
import ../rules/wording
import ../state/document
import ../state/downloads
import ../state/scanner
import ../state/selection
import ./timeline { TrackName }

fn download_csv(signals: [Signal]) {
  downloads.offer_csv("pulse-tables.csv", pulse_table.to_csv(signals))
}

fn download_json(signals: [Signal]) {
  downloads.offer("pulse-tables.json", pulse_table.to_json(signals))
}

pub view ExportDialog(on.close) {
  live exported = rounding.all_rounded(document.current.signals, scanner.time_step)
  live shown = rounding.rounded(selection.chosen, scanner.time_step)

  <dialog.Dialog class="export" aria-label="Pulse tables" on.close={on.close()}>
    <h2>"Pulse tables"</h2>
    <p class="muted">"A download has every signal in full, whatever is muted."</p>
    <TimeStepField/>
    match @exported {
      some(signals) => <Setbacks exported={signals}/>
      none => <Refusals step={scanner.time_step}/>
    }
    <tabs.Tabs
      id="exported"
      class="signal-tabs"
      aria-label="Signal to show"
      items={document.current.signals.map(it => it.id)}
      selected={selection.chosen.id}
      on.select={selection.choose_signal(value)}
    >
      view label(id) { {document.current.find(id)?.name else ""} }
    </tabs.Tabs>
    <tabs.Panel id="exported" class="tracks">
      if @shown is some(signal) {
        for track in Track.all { <TrackTable signal={signal} track={track}/> }
      } else {
        <p class="empty">
          "“{selection.chosen.name}” has no tables at {scanner.time_step.ms} ms, for the reason above."
        </p>
      }
    </tabs.Panel>
    <footer>
      <button class="ghost" on.click={on.close()}>"Close"</button>
      if @exported is some(signals) {
        <button on.click={download_json(signals)}>
          <Icon name={icons.download}/>"Download JSON"
        </button>
        <button class="primary" on.click={download_csv(signals)}>
          <Icon name={icons.download}/>"Download CSV"
        </button>
      }
    </footer>
  </dialog.Dialog>
}

view TimeStepField() {
  <div class="fields">
    <label>
      "Time step"
      <select value={scanner.time_step} on.change={scanner.set_time_step(value)}>
        for step in TimeStep.all { <option value={step.name}>"{step.ms} ms"</option> }
      </select>
    </label>
    <span class="muted">"Each pulse starts and ends on the nearest step."</span>
  </div>
}

view Refusals(step: TimeStep) {
  <div class="alert warning refusals" role="alert">
    <p>"There's no download at {step.ms} ms. Mend what's listed here, or pick another step."</p>
    <ul>
      for signal in document.current.signals {
        refusal = rounding.export_refusal(signal, step) else continue
        <li><strong>"{signal.name}:"</strong>" {wording.what_to_mend(refusal, signal, step)}"</li>
      }
    </ul>
  </div>
}

view Setbacks(exported: List<Signal>) {
  live found = setbacks(document.current.signals, exported, document.current.gap)

  if not @found.is_empty() {
    <div class="alert warning setbacks" role="alert">
      <p id="setbacks-title">
        "Rounding to {scanner.time_step.ms} ms makes {@found.size.with_noun("thing", "things")} worse, "
        "with a scan every {document.current.gap} ms."
      </p>
      // A long list scrolls, so the keyboard has to reach it.
      <ul aria-labelledby="setbacks-title" tabindex="0">
        for index, setback in @found key index {
          <li>{wording.what_worsens(setback, exported)}</li>
        }
      </ul>
    </div>
  }
}

fn time_spent(rows: [Row], state: State) -> Int {
  rows.filter(row => row.state == state).sum(row => row.duration_ms)
}

view TrackTable(signal: Signal, track: Track) {
  live rows = pulse_table.rows_of(signal, track)
  live columns = [
    data_table.column("cue", "Output", sortable: false, width: 96),
    data_table.column("start_ms", "From", sortable: false, width: 72),
    data_table.column("duration_ms", "For (ms)", sortable: false, width: 88),
  ]
  live table = data_table.table(@rows, row => "{row.start_ms}", @columns, is_paged: false)

  <section id="table-{track.name}" class="track-table">
    <h3><TrackName track={track}/></h3>
    <data_table.Table table={@table} label="{track.label} steps" cards={false} class="track-rows">
      view cell(row, field) {
        if field != "cue" {
          {@table.cell_text(row, field)}
        } else if row.cue is some(cue) {
          <span class="swatch cue-{cue.name}"></span>
          " {cue.name}"
        } else {
          <span class="muted">"off"</span>
        }
      }
    </data_table.Table>
    <p class="sum">
      "{time_spent(@rows, :on)} on + {time_spent(@rows, :off)} off = "
      <strong>"{signal.length} ms"</strong>
    </p>
  </section>
}
