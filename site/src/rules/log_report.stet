// What a log's findings come to.
import ./replay { Turn }
import ./scan_result { Finding, ScanResult }
import ./sheet { to_sheet }
import ./signal { Signal }

// How many of a signal's scans have each result, in ScanResult's order.
pub fn counts_for(signal: Size, findings: [Finding]) -> List<Size> {
  claim result.size == ScanResult.all.size
  claim every i, kind in ScanResult.all {
    result[i] == findings.count(it => it.turn.signal == signal and it.result == kind)
  }

  var counts = List<Size>.filled(ScanResult.all.size, 0)
  for finding in findings {
    if finding.turn.signal == signal { counts[Int(finding.result)] += 1 }
  }

  counts
}

spec fn listing_order(finding: Finding, signals: [Signal]) -> (Int, Int, Int) {
  (-signals[finding.turn.signal].priority.rank, Int(finding.result), finding.turn.scan.row)
}

// The scans that aren't Clear: highest priority first, then by result, then by row.
pub fn listed(findings: [Finding], signals: [Signal]) -> List<Finding> {
  require every finding in findings { finding.turn.signal < signals.size }
  claim is_permutation(result, findings.filter(it => it.result != :clear))
  claim every i in 1..result.size {
    listing_order(result[i - 1], signals) <= listing_order(result[i], signals)
  }

  findings
    .filter(it => it.result != :clear)
    .sorted_by(it => (-signals[it.turn.signal].priority.rank, Int(it.result), Int(it.turn.scan.row)))
}

const csv_header: List<Text> = [
  "row", "device", "time", "signal", "result", "window_ms", "other_signal",
]

fn csv_row(finding: Finding, signals: [Signal]) -> List<Text> {
  Turn { scan, signal, fate } = finding.turn
  window = match fate {
    :played(some(ms)) => "{ms}"
    :played(none) => "no limit"
    :dropped(_) => ""
  }

  other = if finding.other is some(place) { "{signals[place].name}" } else { "" }
  [
    "{scan.row}", scan.device, scan.written_time, signals[signal].name,
    finding.result.label, window, other,
  ]
}

pub fn to_csv(findings: [Finding], signals: [Signal]) -> Text {
  to_sheet([csv_header] + findings.map(finding => csv_row(finding, signals)))
}
