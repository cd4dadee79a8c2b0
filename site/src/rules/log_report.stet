// What a log's findings come to.
import ./scan_result { Finding, ScanResult }
import ./sheet { to_sheet }
import ./signal { Signal }

// For each of the signals, how many of its scans have each result, in ScanResult's order.
pub fn counts(findings: [Finding], signals: [Signal]) -> List<List<Size>> {
  require every finding in findings { finding.turn.signal < signals.size }
  claim are_counts_of(result, findings) and result.size == signals.size
  claim result.sum(row => row.sum()) == findings.size

  var rows = List.filled(signals.size, List<Size>.filled(ScanResult.all.size, 0))
  for at, finding in findings {
    invariant rows.size == signals.size and are_counts_of(rows, findings[..at])

    rows[finding.turn.signal][Int(finding.result)] += 1
  }

  rows
}

spec fn are_counts_of(rows: [List<Size>], findings: [Finding]) -> Bool {
  every place, row in rows {
    row.size == ScanResult.all.size
      and (every column, count in row {
        count == findings.count(it => it.turn.signal == place and Int(it.result) == column)
      })
  }
}

spec fn listing_order(finding: Finding, signals: [Signal]) -> (Int, Int, Int) {
  (-signals[finding.turn.signal].priority.rank, Int(finding.result), finding.turn.scan.row)
}

// The scans that aren't Clear: highest priority first, then by result, then by row.
pub fn listed(findings: [Finding], signals: [Signal]) -> List<Finding> {
  require every finding in findings { finding.turn.signal < signals.size }
  claim is_permutation(result, findings.filter(it => it.result != :clear))
  claim every i in 1..result.size {
    listing_order(result[i - 1], signals) <= listing_order(result[i], signals)
  }

  findings
    .filter(it => it.result != :clear)
    .sorted_by(
      it => (-signals[it.turn.signal].priority.rank, Int(it.result), Int(it.turn.scan.row))
    )
}

const csv_header: List<Text> = [
  "row", "device", "time", "signal", "result", "window_ms", "other_signal",
]

fn csv_row(finding: Finding, signals: [Signal]) -> List<Text> {
  scan = finding.turn.scan
  [
    "{scan.row}", scan.device, scan.written_time, finding.signal_name(signals),
    finding.result.label, finding.window_cell("") else "", finding.other_name(signals) else "",
  ]
}

pub fn to_csv(findings: [Finding], signals: [Signal]) -> Text {
  to_sheet([csv_header] + findings.map(finding => csv_row(finding, signals)))
}
