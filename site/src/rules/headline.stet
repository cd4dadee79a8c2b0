// What heads the page: the worst fault under the present muting or any tile's.
import ./burst { Gap }
import ./compare { match_until }
import ./muting { Muting }
import ./outlook { Outlook, is_all_well, outlook, tile_outlooks }
import ./signal { Signal }
import ./wording { in_brief, warning }

// The outlook that heads the page. A confusable pair comes first, then an unnoticed signal, and
// then a close call. For each of those, the present muting comes before the others.
pub fn most_pressing(present: Outlook, others: [Outlook]) -> Outlook? {
  claim if present.confusable > 0 { result == present }
  claim if result is some(chosen) {
    (chosen == present or others.has(chosen))
      and (chosen.confusable > 0 or chosen.unnoticed > 0 or chosen.close > 0)
  }

  claim hides_nothing(result, present) and (every other in others { hides_nothing(result, other) })

  all = [present] + others
  if all.first_where(it => it.confusable > 0) is some(found) { return found }
  if all.first_where(it => it.unnoticed > 0) is some(found) { return found }
  all.first_where(it => it.close > 0)
}

// Whether what's chosen is at least as bad as anything in `other`.
spec fn hides_nothing(chosen: Outlook?, other: Outlook) -> Bool {
  match chosen {
    some(it) =>
      it.confusable > 0 or (other.confusable <= 0 and (it.unnoticed > 0 or other.unnoticed <= 0))
    none => other.confusable <= 0 and other.unnoticed <= 0 and other.close <= 0
  }
}

// The harm to rule out: two signals match until the next scan for a worker with some `muting`, and
// the top of the page says that all is well. `present` is the muting that's switched on.
pub proof fn a_match_heads_the_page(
  signals: [Signal],
  earlier: Int,
  later: Int,
  muting: Muting,
  present: Muting,
  gap: Gap,
) {
  require 0 <= earlier < later < signals.size
  require match_until(signals[earlier], signals[later], muting, gap)
  require muting == present or not (muting.light and muting.tone and muting.vibration)

  spec outlooks = tile_outlooks(signals, gap)
  claim most_pressing(outlook(signals, present, gap), outlooks) is some(pressing)
    and pressing.confusable > 0
    and warning(pressing) is not none
  claim every it in outlooks {
    if it.muting == muting {
      it.confusable > 0 and in_brief(it) == "{it.confusable} confusable"
    }
  }

  prove outlook(signals, muting, gap).confusable > 0
  prove muting == present or (any it in outlooks { it.muting == muting and it.confusable > 0 })
}

// The headline has no warning, and so is green, just when all is well for every worker.
pub proof fn is_green_just_when_all_is_well(signals: [Signal], present: Muting, gap: Gap) {
  spec outlooks = tile_outlooks(signals, gap)
  spec pressing = most_pressing(outlook(signals, present, gap), outlooks)
  claim if pressing is some(chosen) { warning(chosen) is not none }
  claim (pressing is none) == (every muting: Muting {
    if muting == present or not (muting.light and muting.tone and muting.vibration) {
      is_all_well(signals, muting, gap)
    }
  })

  prove every it in outlooks {
    not (it.muting.light and it.muting.tone and it.muting.vibration)
  }

  prove every it in outlooks {
    (it.confusable <= 0 and it.close <= 0 and it.unnoticed <= 0)
      == is_all_well(signals, it.muting, gap)
  }

  prove every muting: Muting {
    (muting.light and muting.tone and muting.vibration)
      or (any it in outlooks { it.muting == muting })
  }

  prove if pressing is some(chosen) { not is_all_well(signals, chosen.muting, gap) }
}
