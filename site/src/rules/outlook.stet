// How a profile's signals fare on each tile, or under any other muting.
import ./burst { Gap }
import ./color { Color }
import ./compare { match_until }
import ./muting { Muting, tiles }
import ./pairs { all_pairs, close_count, confusable_count, is_among }
import ./signal { Signal }
import ./unnoticed { gives_nothing, goes_unnoticed }
import ./verdict { Pair, is_clear, is_true_to_signals }

// Whether a worker would notice every signal, and could clearly tell it from each of the others.
pub spec fn is_all_well(signals: [Signal], muting: Muting, gap: Gap) -> Bool {
  opaque

  every later, signal in signals {
    not gives_nothing(signal, muting, gap)
      and (every earlier in 0..later { is_clear(signals[earlier], signal, muting, gap) })
  }
}

// How the signals fare with some of the tracks muted.
pub data Outlook {
  muting: Muting,
  confusable: Int,
  close: Int,
  unnoticed: Int,
  worst: Pair?,
  first_unnoticed: Signal?,
}

pub fn Outlook.color(self) -> Color {
  if @confusable > 0 { :red } else if @unnoticed > 0 or @close > 0 { :amber } else { :green }
}

pub fn outlook(signals: [Signal], muting: Muting, gap: Gap) -> Outlook {
  claim never panics
  claim terminates
  claim result.muting == muting
  claim result.confusable == confusable_count(signals, muting, gap)
  claim result.close == close_count(signals, muting, gap)
  claim result.unnoticed == signals.count(signal => gives_nothing(signal, muting, gap))
  claim (result.confusable + result.close + result.unnoticed == 0)
    == is_all_well(signals, muting, gap)
  claim (result.worst is none) == (signals.size < 2)
  claim if result.worst is some(pair) {
    is_among(pair, signals)
      and is_true_to_signals(pair, muting, gap)
      and pair.verdict.is_confusable == (result.confusable > 0)
      and (pair.verdict == :close) == (result.confusable == 0 and result.close > 0)
  }

  claim (result.first_unnoticed is none) == (result.unnoticed == 0)
  claim result.first_unnoticed == signals.first_where(signal => gives_nothing(signal, muting, gap))

  // The harm to rule out: two signals match, and nothing is counted.
  claim every later in 0..signals.size {
    every earlier in 0..later {
      if match_until(signals[earlier], signals[later], muting, gap) { result.confusable > 0 }
    }
  }

  pairs = all_pairs(signals, muting, gap)
  prove every later in 0..signals.size {
    every earlier in 0..later {
      is_clear(signals[earlier], signals[later], muting, gap)
        or (any pair in pairs { pair.verdict != :clear })
    }
  }

  Outlook {
    muting,
    confusable: pairs.count(pair => pair.verdict.is_confusable),
    close: pairs.count(pair => pair.verdict == :close),
    unnoticed: signals.count(signal => goes_unnoticed(signal, muting, gap)),
    worst: pairs.first(),
    first_unnoticed: signals.first_where(signal => goes_unnoticed(signal, muting, gap)),
  }
}

pub fn tile_outlooks(signals: [Signal], gap: Gap) -> List<Outlook> {
  claim never panics
  claim terminates
  claim result.size == tiles.size
  claim every i, muting in tiles { result[i] == outlook(signals, muting, gap) }

  tiles.map(muting => outlook(signals, muting, gap))
}
