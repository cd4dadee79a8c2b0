// A real shift's scans, and which of them would have misled a worker.
import fields
import icons { Icon }
import uploads
import extra/data_table
import ../rules/scan_result { ScanResult }
import ../rules/wording
import ../state/log
import ./log_excerpt { Excerpt }
import ./log_list { LogList }
import ./other_names { OtherNames }

fn summary() -> Text {
  if not log.is_open {
    return "See which of a real shift's scans would have misled a worker."
  }

  (silent, unassigned) = (log.replayed.silent, log.replayed.unassigned)
  var text = "{log.file_name}: {log.contents.scans.size.with_noun("scan", "scans")}"
  if silent > 0 { text.add(", {silent.with_commas()} with no signal") }
  if unassigned > 0 { text.add(", {unassigned.with_commas()} unassigned") }
  text
}

pub view LogPanel() {
  <section id="log" class="card panel" aria-label="Scan log" tabindex="-1">
    <header>
      <h2>"Scan log"</h2><p>{summary()}</p>
      <uploads.FileButton
        class="small"
        accept=".csv,text/csv"
        multiple={false}
        on.files={for file in value { log.open(file) }}
      >
        <Icon name={icons.folder_open}/>
        "Open a log"
      </uploads.FileButton>
      if log.is_open {
        <button class="small" on.click={log.close()}>"Close the log"</button>
      }
    </header>
    if log.refusal is some(reason) { <p class="alert danger" role="alert">{reason}</p> }
    if log.device_note is some(note) {
      <p class="muted">"{note} To tell devices apart, name them under the heading “device”."</p>
    }
    if log.is_open {
      <OtherNames key={log.logs_opened}/>
      <h3>"Results: {wording.senses_left(log.muted).lower_ascii()}"</h3>
      <Counts/>
      if log.chosen is some(finding) { <Excerpt finding={finding}/> }
      <LogList key={log.logs_opened}/>
    } else {
      <p class="muted">
        "A log is a CSV file with the headings time, signal and, if you like, device. "
        "Help has the details."
      </p>
    }
  </section>
}

pub data CountRow { signal: Text, counts: List<Size> }

pub CountRow is fields.Fields

view Counts() {
  live rows = List.filled_by(log.signals.size, place => CountRow {
    signal: log.signals[place].name,
    counts: log.counts[place],
  })

  live columns = [data_table.column("signal", "Signal", sortable: false)]
    + ScanResult.all.map(it => data_table.column(it.name, it.label, numeric: true, has_data: false))
  live table = data_table.table(@rows, row => row.signal, @columns)

  <data_table.Table
    table={@table}
    id="log-counts"
    class="counts"
    cards={false}
    label="Results for each signal"
  >
    view cell(row, field) {
      if ScanResult.from_name(field) is some(result) {
        count = row.counts[Int(result)]
        <span class.muted={count == 0}>{count.with_commas()}</span>
      } else {
        {row.signal}
      }
    }
  </data_table.Table>
}
