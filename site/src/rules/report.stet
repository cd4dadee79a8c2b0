// Which pairs of signals a worker could confuse.
//
// Any signal can be cut off by the very next scan, since that may call for the same signal again.
// So each pair is judged on its first `gap` milliseconds, whatever order the scans come in.
import ./burst { Gap, play_burst }
import ./compare { Span, are_in_order, differences, match_at, match_until }
import ./muting { Muting, tiles }
import ./signal { Signal }

// A rule of thumb: a difference is easy to miss unless it lasts this long without a break.
pub const noticeable_ms = 50

// These go from worst to best.
pub table Verdict | label: Str     | is_confusable: Bool {
  identical       | "Identical"    | true
  cut_short       | "Cut too soon" | true
  close           | "Close call"   | false
  clear           | "Clear"        | false
}

pub data Pair {
  first: Signal,
  second: Signal,
  // How soon the two first differ, if they're left to play.
  distinct_at: Int?,
  // For how long in all they differ before the next scan.
  differing_ms: Int,
  // The longest unbroken stretch of that time.
  longest_ms: Int,
  verdict: Verdict,
}

pub fn Pair.ids(self) -> (Int, Int) { (@first.id, @second.id) }
pub fn Pair.has(self, id: Int) -> Bool { @first.id == id or @second.id == id }

// For how many milliseconds the two differ before `end`.
pub spec fn time_apart(a: Signal, b: Signal, muting: Muting, end: Int) -> Int {
  range_list(0, end).count(time => not match_at(a, b, muting, time))
}

spec fn differ_throughout(a: Signal, b: Signal, muting: Muting, start: Int, end: Int) -> Bool {
  every time in start..end { not match_at(a, b, muting, time) }
}

// Whether the two differ for `length` milliseconds in a row, all of which come before `end`.
spec fn has_stretch(a: Signal, b: Signal, muting: Muting, end: Int, length: Int) -> Bool {
  opaque

  any start in 0..=end - length { differ_throughout(a, b, muting, start, start + length) }
}

pub spec fn is_clear(a: Signal, b: Signal, muting: Muting, gap: Gap) -> Bool {
  has_stretch(a, b, muting, gap, 50)
}

pub spec fn is_close(a: Signal, b: Signal, muting: Muting, gap: Gap) -> Bool {
  opaque

  not match_until(a, b, muting, gap) and not is_clear(a, b, muting, gap)
}

// Whether all that a pair says of its two signals is true.
pub spec fn is_true_to_signals(pair: Pair, muting: Muting, gap: Gap) -> Bool {
  (a, b) = (pair.first, pair.second)
  is_first_difference = match pair.distinct_at {
    some(time) => time >= 0 and match_until(a, b, muting, time) and not match_at(a, b, muting, time)
    none => every time: Int { match_at(a, b, muting, time) }
  }

  is_first_difference
    and pair.differing_ms == time_apart(a, b, muting, gap)
    and has_stretch(a, b, muting, gap, pair.longest_ms)
    and not has_stretch(a, b, muting, gap, pair.longest_ms + 1)
    and pair.verdict.is_confusable == match_until(a, b, muting, gap)
    and (pair.verdict == :identical) == (pair.distinct_at is none)
    and (pair.verdict == :close) == is_close(a, b, muting, gap)
    and (pair.verdict == :clear) == is_clear(a, b, muting, gap)
}

spec fn is_in_a_span(spans: [Span], time: Int) -> Bool {
  any span in spans { span.start <= time < span.end }
}

spec fn clipped_total(spans: [Span], limit: Int) -> Int {
  spans.sum(span => min(span.end, limit) - min(span.start, limit))
}

// Spans that are in order don't overlap, so no millisecond is counted twice.
proof fn counts_each(spans: [Span], limit: Int) {
  require are_in_order(spans), limit >= 0
  claim clipped_total(spans, limit) == range_list(0, limit).count(time => is_in_a_span(spans, time))

  if limit > 0 { counts_each(spans, limit - 1) }
}

fn time_before(spans: [Span], limit: Gap) -> Int {
  proved require are_in_order(spans)
  claim result == range_list(0, limit).count(time => is_in_a_span(spans, time))

  proof counts_each(spans, limit)
  spans.sum(span => min(span.end, limit) - min(span.start, limit))
}

spec fn are_the_differences(spans: [Span], a: Signal, b: Signal, muting: Muting) -> Bool {
  are_in_order(spans)
    and (every time: Int { is_in_a_span(spans, time) != match_at(a, b, muting, time) })
}

// Spans that are in order don't touch, so an unbroken stretch lies within just one of them.
proof fn stretch_is_in_one_span(
  spans: [Span],
  a: Signal,
  b: Signal,
  muting: Muting,
  limit: Gap,
  length: Int,
) {
  require are_the_differences(spans, a, b, muting), length > 0
  claim has_stretch(a, b, muting, limit, length)
    == (any span in spans { span.start + length <= min(span.end, limit) })

  prove every span in spans { not is_in_a_span(spans, span.end) }
  prove every span in spans {
    if span.start + length <= span.end {
      differ_throughout(a, b, muting, span.start, span.start + length)
    }
  }
}

fn longest_before(spans: [Span], limit: Gap) -> Int {
  claim 0 <= result <= limit
  claim every span in spans { min(span.end, limit) - span.start <= result }
  claim result == 0 or (any span in spans { min(span.end, limit) - span.start == result })

  var longest = 0
  for span in spans { longest = max(longest, min(span.end, limit) - span.start) }
  longest
}

pub fn judge(first: Signal, second: Signal, muting: Muting, gap: Gap) -> Pair {
  claim result.first == first and result.second == second
  claim is_true_to_signals(result, muting, gap)

  spans = differences(first, second, muting)
  distinct_at = spans.first()?.start
  differing_ms = time_before(spans, gap)
  longest_ms = longest_before(spans, gap)
  prove has_stretch(first, second, muting, gap, 0)
  prove every length in 1..=gap + 1 {
    has_stretch(first, second, muting, gap, length) == (length <= longest_ms)
  } by {
    stretch_is_in_one_span(spans, first, second, muting, gap, length)
  }

  verdict: Verdict = match distinct_at {
    none => :identical
    some(time) if time >= gap => :cut_short
    some(_) if longest_ms < noticeable_ms => :close
    some(_) => :clear
  }

  Pair { first, second, distinct_at, differing_ms, longest_ms, verdict }
}

spec fn has_pair(pairs: [Pair], first: Signal, second: Signal) -> Bool {
  any pair in pairs { pair.first == first and pair.second == second }
}

spec fn is_among(pair: Pair, signals: [Signal]) -> Bool {
  any later in 0..signals.size {
    any earlier in 0..later {
      pair.first == signals[earlier] and pair.second == signals[later]
    }
  }
}

// Whether `pairs` has every pair among the first `count` signals.
spec fn covers(pairs: [Pair], signals: [Signal], count: Int) -> Bool {
  every later in 0..min(count, signals.size) {
    every earlier in 0..later { has_pair(pairs, signals[earlier], signals[later]) }
  }
}

// How many of the pairs among these signals pass the test.
spec fn count_pairs(signals: [Signal], passes: fn(Signal, Signal) -> Bool) -> Int {
  range_list(0, signals.size)
    .sum(later => signals[..later].count(first => passes(first, signals[later])))
}

spec fn confusable_count(signals: [Signal], muting: Muting, gap: Gap) -> Int {
  count_pairs(signals, (a, b) => match_until(a, b, muting, gap))
}

spec fn close_count(signals: [Signal], muting: Muting, gap: Gap) -> Int {
  count_pairs(signals, (a, b) => is_close(a, b, muting, gap))
}

// Every pair of the signals, with the worst first.
pub fn all_pairs(signals: [Signal], muting: Muting, gap: Gap) -> List<Pair> {
  claim never panics
  claim terminates
  claim covers(result, signals, signals.size)
  claim result.size * 2 == signals.size * (signals.size - 1)
  claim every pair in result {
    is_among(pair, signals) and is_true_to_signals(pair, muting, gap)
  }

  claim result.count(pair => pair.verdict.is_confusable) == confusable_count(signals, muting, gap)
  claim result.count(pair => pair.verdict == :close) == close_count(signals, muting, gap)
  claim every later in 0..result.size {
    every earlier in 0..later { Int(result[earlier].verdict) <= Int(result[later].verdict) }
  }

  var pairs = List<Pair>()
  for later, second in signals {
    // The counts so far are those of the signals so far.
    invariant pairs.count(pair => pair.verdict.is_confusable)
      == confusable_count(signals[..later], muting, gap)
    invariant pairs.count(pair => pair.verdict == :close)
      == close_count(signals[..later], muting, gap)

    for earlier in 0..later {
      invariant covers(pairs, signals, later)
      invariant every done in 0..earlier { has_pair(pairs, signals[done], second) }

      // To those, `second` adds its pairs with the signals before `earlier`.
      invariant pairs.count(pair => pair.verdict.is_confusable)
        == confusable_count(signals[..later], muting, gap)
          + signals[..earlier].count(first => match_until(first, second, muting, gap))
      invariant pairs.count(pair => pair.verdict == :close)
        == close_count(signals[..later], muting, gap)
          + signals[..earlier].count(first => is_close(first, second, muting, gap))

      pairs.push(judge(signals[earlier], second, muting, gap))
    }
  }

  // "Distinct after" is never negative, so the sort's key can't overflow.
  prove every pair in pairs { (pair.distinct_at else 0) >= 0 }
  pairs.sort_by(pair => (Int(pair.verdict), -(pair.distinct_at else 0), pair.differing_ms))
  pairs
}

// The harm to rule out: some burst cuts a signal off while it still matches another, and the report
// calls that pair safe.
pub proof fn no_burst_hides_a_pair(scans: [Signal], other: Signal, muting: Muting, gap: Gap) {
  claim every play in play_burst(scans, gap) {
    if play.outcome() == :cut_off
        and match_until(play.signal, other, muting, play.end - play.start) {
      judge(play.signal, other, muting, gap).verdict.is_confusable
        and judge(other, play.signal, muting, gap).verdict.is_confusable
    }
  }
}

pub spec fn gives_nothing(signal: Signal, muting: Muting, gap: Gap) -> Bool {
  every time in 0..gap {
    (muting.light or signal.cue_at(:light, time) is none)
      and (muting.tone or signal.cue_at(:tone, time) is none)
      and (muting.vibration or signal.cue_at(:vibration, time) is none)
  }
}

// Whether the next scan can come before the signal has given anything on an unmuted track.
pub fn goes_unnoticed(signal: Signal, muting: Muting, gap: Gap) -> Bool {
  claim result == gives_nothing(signal, muting, gap)

  prove every pulse in signal.pulses { signal.cue_at(pulse.cue.track, pulse.start) is not none }
  signal.pulses.all(pulse => muting.mutes(pulse.cue.track) or pulse.start >= gap)
}

// Whether a worker would notice every signal, and could clearly tell it from each of the others.
pub spec fn is_all_well(signals: [Signal], muting: Muting, gap: Gap) -> Bool {
  opaque

  every later, signal in signals {
    not gives_nothing(signal, muting, gap)
      and (every earlier in 0..later { is_clear(signals[earlier], signal, muting, gap) })
  }
}

// How the signals fare with some of the tracks muted.
pub data Outlook {
  muting: Muting,
  confusable: Int,
  close: Int,
  unnoticed: Int,
  worst: Pair?,
  first_unnoticed: Signal?,
}

pub fn outlook(signals: [Signal], muting: Muting, gap: Gap) -> Outlook {
  claim never panics
  claim terminates
  claim result.muting == muting
  claim result.confusable == confusable_count(signals, muting, gap)
  claim result.close == close_count(signals, muting, gap)
  claim result.unnoticed == signals.count(signal => gives_nothing(signal, muting, gap))
  claim (result.confusable + result.close + result.unnoticed == 0)
    == is_all_well(signals, muting, gap)
  claim (result.worst is none) == (signals.size < 2)
  claim if result.worst is some(pair) {
    is_among(pair, signals)
      and is_true_to_signals(pair, muting, gap)
      and pair.verdict.is_confusable == (result.confusable > 0)
      and (pair.verdict == :close) == (result.confusable == 0 and result.close > 0)
  }

  claim (result.first_unnoticed is none) == (result.unnoticed == 0)
  claim result.first_unnoticed == signals.first_where(signal => gives_nothing(signal, muting, gap))

  // The harm to rule out: two signals match, and nothing is counted.
  claim every later in 0..signals.size {
    every earlier in 0..later {
      if match_until(signals[earlier], signals[later], muting, gap) { result.confusable > 0 }
    }
  }

  pairs = all_pairs(signals, muting, gap)
  prove every later in 0..signals.size {
    every earlier in 0..later {
      is_clear(signals[earlier], signals[later], muting, gap)
        or (any pair in pairs { pair.verdict != :clear })
    }
  }

  Outlook {
    muting,
    confusable: pairs.count(pair => pair.verdict.is_confusable),
    close: pairs.count(pair => pair.verdict == :close),
    unnoticed: signals.count(signal => goes_unnoticed(signal, muting, gap)),
    worst: pairs.first(),
    first_unnoticed: signals.first_where(signal => goes_unnoticed(signal, muting, gap)),
  }
}

pub fn tile_outlooks(signals: [Signal], gap: Gap) -> List<Outlook> {
  claim never panics
  claim terminates
  claim result.size == tiles.size
  claim every i, muting in tiles { result[i] == outlook(signals, muting, gap) }

  tiles.map(muting => outlook(signals, muting, gap))
}

// The outlook that heads the page. A confusable pair comes first, then an unnoticed signal, and
// then a close call. For each of those, the present muting comes before the others.
pub fn most_pressing(present: Outlook, others: [Outlook]) -> Outlook? {
  claim if present.confusable > 0 { result == present }
  claim if result is some(chosen) {
    (chosen == present or others.has(chosen))
      and (chosen.confusable > 0 or chosen.unnoticed > 0 or chosen.close > 0)
  }

  claim hides_nothing(result, present) and (every other in others { hides_nothing(result, other) })

  all = [present] + others
  if all.first_where(it => it.confusable > 0) is some(found) { return found }
  if all.first_where(it => it.unnoticed > 0) is some(found) { return found }
  all.first_where(it => it.close > 0)
}

// Whether what's chosen is at least as bad as anything in `other`.
spec fn hides_nothing(chosen: Outlook?, other: Outlook) -> Bool {
  match chosen {
    some(it) =>
      it.confusable > 0 or (other.confusable <= 0 and (it.unnoticed > 0 or other.unnoticed <= 0))
    none => other.confusable <= 0 and other.unnoticed <= 0 and other.close <= 0
  }
}
