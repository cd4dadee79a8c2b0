// The report on the open profile, which follows every edit.
import ../rules/muting { Muting, conditions }
import ../rules/report { Outlook }
import ./document
import ./worker

pub live pairs = report.all_pairs(document.current.signals, worker.muted, document.current.gap)

pub live unnoticed = document.current.signals.filter(signal => {
  report.goes_unnoticed(signal, worker.muted, document.current.gap)
})

var compared_ids: (Int, Int)? = none

// The pair that's drawn side by side. Until one is chosen, it's the worst.
pub live compared = match @pairs.first_where(pair => pair.ids() == @compared_ids) {
  some(pair) => some(pair)
  none => @pairs.first()
}

pub fn compare(ids: (Int, Int)) { @compared_ids = ids }

fn outlook_with(muted: Muting) -> Outlook {
  report.outlook(document.current.signals, muted, document.current.gap)
}

live present = outlook_with(worker.muted)
pub live outlooks = conditions.map(muted => outlook_with(muted))

// A pair that's confusable with the present muting comes first, and then one with any other.
pub live most_pressing = if @present.confusable > 0 {
  some(@present)
} else {
  @outlooks.first_where(outlook => outlook.confusable > 0)
}

pub fn has_lookalike(id: Int) -> Bool {
  @pairs.any(pair => pair.verdict.is_confusable and pair.has(id))
}
