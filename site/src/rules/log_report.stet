// What a log's findings come to.
import ./scan_result { Finding, ScanResult }

// How many of a signal's scans have each result, in ScanResult's order.
pub fn counts_for(signal: Size, findings: [Finding]) -> List<Size> {
  claim result.size == ScanResult.all.size
  claim every i, kind in ScanResult.all {
    result[i] == findings.count(it => it.turn.signal == signal and it.result == kind)
  }

  var counts = List<Size>.filled(ScanResult.all.size, 0)
  for finding in findings {
    if finding.turn.signal == signal { counts[Int(finding.result)] += 1 }
  }

  counts
}
