// What heads the page: the worst fault under the present muting or any tile's.
import ./burst { Gap }
import ./color { Color }
import ./compare { match_until }
import ./muting { Muting }
import ./outlook { Outlook, is_all_well, outlook, tile_outlooks }
import ./signal { Signal }
import ./verdict { Pair }
import ./wording { in_brief }

// `others` is how many more pairs are confusable.
pub type Fault = confusable(pair: Pair, others: Int) | unnoticed(Signal) | close(Pair)

// If there's no fault, it's green, and its muting is the present one.
pub data Headline { color: Color, muting: Muting, fault: Fault? }

pub fn headline(present: Outlook, others: [Outlook]) -> Headline {
  claim result.muting == (most_pressing(present, others)?.muting else present.muting)

  chosen = most_pressing(present, others) else present
  Headline { color: chosen.color(), muting: chosen.muting, fault: worst_fault(chosen) }
}

// The outlook that heads the page. A confusable pair comes first, then an unnoticed signal, and
// then a close call. For each of those, the present muting comes before the others.
fn most_pressing(present: Outlook, others: [Outlook]) -> Outlook? {
  claim if present.confusable > 0 { result == present }
  claim if result is some(chosen) {
    (chosen == present or others.has(chosen))
      and (chosen.confusable > 0 or chosen.unnoticed > 0 or chosen.close > 0)
  }

  claim hides_nothing(result, present) and (every other in others { hides_nothing(result, other) })

  all = [present] + others
  if all.first_where(it => it.confusable > 0) is some(found) { return found }
  if all.first_where(it => it.unnoticed > 0) is some(found) { return found }
  all.first_where(it => it.close > 0)
}

// Whether what's chosen is at least as bad as anything in `other`.
spec fn hides_nothing(chosen: Outlook?, other: Outlook) -> Bool {
  match chosen {
    some(it) =>
      it.confusable > 0 or (other.confusable <= 0 and (it.unnoticed > 0 or other.unnoticed <= 0))
    none => other.confusable <= 0 and other.unnoticed <= 0 and other.close <= 0
  }
}

fn worst_fault(outlook: Outlook) -> Fault? {
  spec has_bad_pair = outlook.worst is not none and (outlook.confusable != 0 or outlook.close != 0)
  claim (result is not none) == (has_bad_pair or outlook.first_unnoticed is not none)
  claim if outlook.confusable != 0 and outlook.worst is some(pair) {
    result is some(:confusable(named, _)) and named == pair
  }

  if outlook.confusable != 0 and outlook.worst is some(pair) {
    return :confusable(pair, outlook.confusable - 1)
  }

  if outlook.first_unnoticed is some(missed) { return :unnoticed(missed) }
  if outlook.close == 0 { none } else { :close(try outlook.worst) }
}

pub fn Headline.sentence(self, gap: Gap) -> Text {
  claim if @fault is some(:confusable(pair, _)) {
    result.contains("“{pair.first.name}” and “{pair.second.name}” could be confused.")
  }

  fault = @fault else return "Every pair differs within {gap} ms, by any one sense."
  match fault {
    :confusable(pair, others) => {
      more = if others > 0 {
        " So could {others.with_noun("other pair", "other pairs")}."
      } else {
        ""
      }

      wording.could_be_confused(pair.first, pair.second, @muting) + more
    }
    :unnoticed(signal) => wording.could_go_unnoticed(signal, @muting)
    :close(pair) => wording.are_a_close_call(pair.first, pair.second, @muting)
  }
}

// The harm to rule out: two signals match until the next scan for a worker with some `muting`, and
// the top of the page says that all is well. `present` is the muting that's switched on.
pub proof fn a_match_heads_the_page(
  signals: [Signal],
  earlier: Int,
  later: Int,
  muting: Muting,
  present: Muting,
  gap: Gap,
) {
  require 0 <= earlier < later < signals.size
  require match_until(signals[earlier], signals[later], muting, gap)
  require muting == present or not (muting.light and muting.tone and muting.vibration)

  spec outlooks = tile_outlooks(signals, gap)
  spec shown = headline(outlook(signals, present, gap), outlooks)
  claim shown.color == :red
    and shown.fault is some(:confusable(pair, _))
    and match_until(pair.first, pair.second, shown.muting, gap)
  claim every it in outlooks {
    if it.muting == muting {
      it.confusable > 0 and in_brief(it) == "{it.confusable} confusable"
    }
  }

  prove outlook(signals, muting, gap).confusable > 0
  prove muting == present or (any it in outlooks { it.muting == muting and it.confusable > 0 })
}

// The headline is green, and names no fault, just when all is well for every worker.
pub proof fn is_green_just_when_all_is_well(signals: [Signal], present: Muting, gap: Gap) {
  spec outlooks = tile_outlooks(signals, gap)
  spec shown = headline(outlook(signals, present, gap), outlooks)
  claim (shown.color == :green) == (shown.fault is none)
  claim (shown.color == :green) == (every muting: Muting {
    if muting == present or not (muting.light and muting.tone and muting.vibration) {
      is_all_well(signals, muting, gap)
    }
  })

  prove every it in outlooks {
    not (it.muting.light and it.muting.tone and it.muting.vibration)
  }

  prove every it in outlooks {
    (it.confusable <= 0 and it.close <= 0 and it.unnoticed <= 0)
      == is_all_well(signals, it.muting, gap)
  }

  prove every muting: Muting {
    (muting.light and muting.tone and muting.vibration)
      or (any it in outlooks { it.muting == muting })
  }

  spec pressing = most_pressing(outlook(signals, present, gap), outlooks)
  prove if pressing is some(chosen) { not is_all_well(signals, chosen.muting, gap) }
}
