// The report on the open profile, which follows every edit.
import ../rules/drops
import ../rules/headline
import ../rules/outlook
import ../rules/pairs { all_pairs }
import ../rules/unnoticed { goes_unnoticed }
import ./document
import ./worker

pub live pairs = all_pairs(document.current.signals, worker.muted, document.current.gap)

pub live unnoticed = document.current.signals.filter(signal => {
  goes_unnoticed(signal, worker.muted, document.current.gap)
})

pub live droppable = drops.droppable(document.current.signals, document.current.gap)

var compared_ids: (Int, Int)? = none

// The pair that's drawn side by side. Until one is chosen, it's the worst.
pub live compared = match @pairs.first_where(pair => pair.ids() == @compared_ids) {
  some(pair) => some(pair)
  none => @pairs.first()
}

pub fn compare(ids: (Int, Int)) { @compared_ids = ids }

live present = outlook.outlook(document.current.signals, worker.muted, document.current.gap)
pub live tile_outlooks = outlook.tile_outlooks(document.current.signals, document.current.gap)
pub live headline = headline.headline(@present, @tile_outlooks)

pub fn has_lookalike(id: Int) -> Bool {
  @pairs.any(pair => pair.verdict.is_confusable and pair.has(id))
}
