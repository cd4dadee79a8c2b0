// The list of all the pairs among a profile's signals.
import ./burst { Gap }
import ./compare { match_until }
import ./muting { Muting }
import ./signal { Signal }
import ./verdict { Pair, is_close, is_true_to_signals, judge }

spec fn has_pair(pairs: [Pair], first: Signal, second: Signal) -> Bool {
  any pair in pairs { pair.first == first and pair.second == second }
}

pub spec fn is_among(pair: Pair, signals: [Signal]) -> Bool {
  any later in 0..signals.size {
    any earlier in 0..later {
      pair.first == signals[earlier] and pair.second == signals[later]
    }
  }
}

// Whether `pairs` has every pair among the first `count` signals.
spec fn covers(pairs: [Pair], signals: [Signal], count: Int) -> Bool {
  every later in 0..min(count, signals.size) {
    every earlier in 0..later { has_pair(pairs, signals[earlier], signals[later]) }
  }
}

// How many of the pairs among these signals pass the test.
spec fn count_pairs(signals: [Signal], passes: fn(Signal, Signal) -> Bool) -> Int {
  range_list(0, signals.size)
    .sum(later => signals[..later].count(first => passes(first, signals[later])))
}

pub spec fn confusable_count(signals: [Signal], muting: Muting, gap: Gap) -> Int {
  count_pairs(signals, (a, b) => match_until(a, b, muting, gap))
}

pub spec fn close_count(signals: [Signal], muting: Muting, gap: Gap) -> Int {
  count_pairs(signals, (a, b) => is_close(a, b, muting, gap))
}

// Every pair of the signals, with the worst first.
pub fn all_pairs(signals: [Signal], muting: Muting, gap: Gap) -> List<Pair> {
  claim never panics
  claim terminates
  claim covers(result, signals, signals.size)
  claim result.size * 2 == signals.size * (signals.size - 1)
  claim every pair in result {
    is_among(pair, signals) and is_true_to_signals(pair, muting, gap)
  }

  claim result.count(pair => pair.verdict.is_confusable) == confusable_count(signals, muting, gap)
  claim result.count(pair => pair.verdict == :close) == close_count(signals, muting, gap)
  claim every later in 0..result.size {
    every earlier in 0..later { Int(result[earlier].verdict) <= Int(result[later].verdict) }
  }

  var pairs = List<Pair>()
  for later, second in signals {
    // The counts so far are those of the signals so far.
    invariant pairs.count(pair => pair.verdict.is_confusable)
      == confusable_count(signals[..later], muting, gap)
    invariant pairs.count(pair => pair.verdict == :close)
      == close_count(signals[..later], muting, gap)

    for earlier in 0..later {
      invariant covers(pairs, signals, later)
      invariant every done in 0..earlier { has_pair(pairs, signals[done], second) }

      // To those, `second` adds its pairs with the signals before `earlier`.
      invariant pairs.count(pair => pair.verdict.is_confusable)
        == confusable_count(signals[..later], muting, gap)
          + signals[..earlier].count(first => match_until(first, second, muting, gap))
      invariant pairs.count(pair => pair.verdict == :close)
        == close_count(signals[..later], muting, gap)
          + signals[..earlier].count(first => is_close(first, second, muting, gap))

      pairs.push(judge(signals[earlier], second, muting, gap))
    }
  }

  // "Distinct after" is never negative, so the sort's key can't overflow.
  prove every pair in pairs { (pair.distinct_at else 0) >= 0 }
  pairs.sort_by(pair => (Int(pair.verdict), -(pair.distinct_at else 0), pair.differing_ms))
  pairs
}
