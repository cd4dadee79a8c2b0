// The log's scans that aren't Clear.
import fields
import icons { Icon }
import extra/data_table { Query }
import ../rules/log_report
import ../rules/scan_result { Finding, ScanResult }
import ../state/downloads
import ../state/log
import ./controls { ResultBadge }

const scans_per_page = 10

pub data ScanRow {
  row: Int,
  device: Text,
  time: Text,
  signal: Text,
  result: ScanResult,
  window: Text,
  other: Text,
}

pub ScanRow is fields.Fields

fn row_for(finding: Finding) -> ScanRow {
  scan = finding.turn.scan
  ScanRow {
    row: scan.row,
    device: if scan.device.is_empty() { "–" } else { scan.device },
    time: scan.written_time,
    signal: finding.signal_name(log.signals),
    result: finding.result,
    window: finding.window_cell(" ms") else "–",
    other: finding.other_name(log.signals) else "–",
  }
}

fn download() {
  downloads.offer_csv("scan-results.csv", log_report.to_csv(log.listed, log.signals))
}

pub view LogList() {
  var query = Query { page_size: scans_per_page }

  // The table is given a page at a time, as if by a server, so that an edit doesn't remake every
  // row.
  live page = @query.page_of(log.listed)
  live rows = @page.rows.map(finding => row_for(finding))
  live columns = [
    data_table.column("row", "Row", sortable: false),
    data_table.column("device", "Device", sortable: false, cell_class: "wrap"),
    data_table.column("time", "Time", sortable: false),
    data_table.column("signal", "Signal", sortable: false, cell_class: "wrap"),
    data_table.column("result", "Result", sortable: false, cell_class: "card-top"),
    data_table.column("window", "Window", sortable: false),
    data_table.column("other", "Other signal", sortable: false, cell_class: "wrap"),
  ]
  live table = data_table.table(
    @rows,
    it => "{it.row}",
    @columns,
    @query,
    server_total: @page.total,
    on.query: @query = value,
  )

  <div class="row">
    <h3>"{@page.total.with_noun("scan isn't", "scans aren't")} Clear"</h3>
    <button class="small end" on.click={download()}>
      <Icon name={icons.download}/>
      "Download the list"
    </button>
  </div>
  if @page.total > 0 {
    <data_table.Table table={@table} id="log-list" class="in-pane" label="Scans that aren't Clear">
      view cell(it, field) {
        match field {
          "row" => <RowButton row={it.row}/>
          "result" => <ResultBadge result={it.result}/>
          else => "{@table.cell_text(it, field)}"
        }
      }
    </data_table.Table>
  }
  if @page.total > scans_per_page { <data_table.Footer table={@table} label="Pages of scans"/> }
}

view RowButton(row: Int) {
  fn show_excerpt() {
    log.choose_scan(row)
    Window.focus("excerpt")
    Window.scroll_into_view("excerpt")
  }

  <button
    class="link row-link"
    aria-current={log.chosen is some(it) and it.turn.scan.row == row}
    on.click={show_excerpt()}
  >
    "Row {row}"
  </button>
}
