// How soon each pair of signals can be told apart.
import fields
import extra/data_table
import ../rules/pulse { max_length }
import ../rules/verdict { Pair, Verdict }
import ../rules/wording
import ../state/document
import ../state/report
import ../state/worker
import ./comparison { Comparison }
import ./controls { VerdictBadge }

// Later than any two signals can differ. The table would sort a none last in both directions.
const never_ms = max_length

pub data PairRow {
  first_id: Int,
  second_id: Int,
  names: Text,
  verdict: Verdict,
  distinct_at: Int,
  differing_ms: Int,
  difference: Text,
}

pub PairRow is fields.Fields

fn row_for(pair: Pair) -> PairRow {
  PairRow {
    first_id: pair.first.id,
    second_id: pair.second.id,
    names: wording.names(pair),
    verdict: pair.verdict,
    distinct_at: pair.distinct_at else never_ms,
    differing_ms: pair.differing_ms,
    difference: wording.first_difference(pair, worker.muted) else "none",
  }
}

pub view ReportPanel() {
  <section id="report" class="card panel" aria-label="Pairs">
    <header><h2>"Pairs"</h2><p>{wording.tally(report.pairs)}</p></header>
    for signal in report.unnoticed {
      <p class="alert warning">
        "“{signal.name}” gives nothing on an unmuted track before the next scan."
      </p>
    }
    if report.compared is some(pair) { <Comparison pair={pair}/> }
    <PairTable/>
  </section>
}

view PairTable() {
  live rows = report.pairs.map(pair => row_for(pair))
  live columns = [
    data_table.column("names", "Pair", cell_class: "wrap"),
    data_table.column("verdict", "Verdict", cell_class: "card-top"),
    data_table.column("distinct_at", "Distinct after"),
    data_table.column("differing_ms", "Differs for"),
    data_table.column("difference", "First difference", cell_class: "wrap"),
  ]
  live table = data_table.table(@rows, row => "{row.first_id}-{row.second_id}", @columns)

  <data_table.Table
    table={@table}
    class="pairs"
    label="Pairs of signals"
    empty="Add a second signal to compare with."
  >
    view cell(row, field) {
      match field {
        "names" => <PairName row={row}/>
        "verdict" => <VerdictBadge verdict={row.verdict}/>
        "distinct_at" => if row.verdict == :identical { "never" } else { "{row.distinct_at} ms" }
        "differing_ms" => "{row.differing_ms} of {document.current.gap} ms"
        else => "{row.difference}"
      }
    }
  </data_table.Table>
  if @rows.size > 10 { <data_table.Footer table={@table}/> }
}

view PairName(row: PairRow) {
  live ids = (row.first_id, row.second_id)

  fn show_side_by_side() {
    report.compare(@ids)
    Window.scroll_into_view("comparison")
  }

  <button
    class="link pair-name"
    aria-current={report.compared?.ids() == @ids}
    on.click={show_side_by_side()}
  >
    {row.names}
  </button>
}
