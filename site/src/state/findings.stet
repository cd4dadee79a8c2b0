// The report on the open profile, which follows every edit.
import ../rules/report
import ./document
import ./worker

pub live pairs = report.all_pairs(document.current.signals, worker.muted, document.current.gap)

pub live unnoticed = document.current.signals.filter(signal => {
  report.goes_unnoticed(signal, worker.muted, document.current.gap)
})
