// Whether a worker could confuse one pair of signals.
//
// Any signal can be cut off by the very next scan, since that may call for the same signal again.
// So each pair is judged on its first `gap` milliseconds, whatever order the scans come in.
import ./burst { Gap, play_burst }
import ./compare { differences, match_at, match_until }
import ./muting { Muting }
import ./signal { Signal }
import ./spans { Span, are_in_order, is_in_a_span, longest_before, time_before }

// A rule of thumb: a difference is easy to miss unless it lasts this long without a break.
pub const noticeable_ms = 50

// These go from worst to best.
pub table Verdict | label: Str     | is_confusable: Bool {
  identical       | "Identical"    | true
  cut_short       | "Cut too soon" | true
  close           | "Close call"   | false
  clear           | "Clear"        | false
}

pub data Pair {
  first: Signal,
  second: Signal,
  // How soon the two first differ, if they're left to play.
  distinct_at: Int?,
  // For how long in all they differ before the next scan.
  differing_ms: Int,
  // The longest unbroken stretch of that time.
  longest_ms: Int,
  verdict: Verdict,
}

pub fn Pair.ids(self) -> (Int, Int) { (@first.id, @second.id) }
pub fn Pair.has(self, id: Int) -> Bool { @first.id == id or @second.id == id }

// For how many milliseconds the two differ before `end`.
pub spec fn time_apart(a: Signal, b: Signal, muting: Muting, end: Int) -> Int {
  range_list(0, end).count(time => not match_at(a, b, muting, time))
}

spec fn differ_throughout(a: Signal, b: Signal, muting: Muting, start: Int, end: Int) -> Bool {
  every time in start..end { not match_at(a, b, muting, time) }
}

// Whether the two differ for `length` milliseconds in a row, all of which come before `end`.
spec fn has_stretch(a: Signal, b: Signal, muting: Muting, end: Int, length: Int) -> Bool {
  opaque

  any start in 0..=end - length { differ_throughout(a, b, muting, start, start + length) }
}

pub spec fn is_clear(a: Signal, b: Signal, muting: Muting, gap: Gap) -> Bool {
  has_stretch(a, b, muting, gap, 50)
}

pub spec fn is_close(a: Signal, b: Signal, muting: Muting, gap: Gap) -> Bool {
  opaque

  not match_until(a, b, muting, gap) and not is_clear(a, b, muting, gap)
}

// Whether all that a pair says of its two signals is true.
pub spec fn is_true_to_signals(pair: Pair, muting: Muting, gap: Gap) -> Bool {
  (a, b) = (pair.first, pair.second)
  is_first_difference = match pair.distinct_at {
    some(time) => time >= 0 and match_until(a, b, muting, time) and not match_at(a, b, muting, time)
    none => every time: Int { match_at(a, b, muting, time) }
  }

  is_first_difference
    and pair.differing_ms == time_apart(a, b, muting, gap)
    and has_stretch(a, b, muting, gap, pair.longest_ms)
    and not has_stretch(a, b, muting, gap, pair.longest_ms + 1)
    and pair.verdict.is_confusable == match_until(a, b, muting, gap)
    and (pair.verdict == :identical) == (pair.distinct_at is none)
    and (pair.verdict == :close) == is_close(a, b, muting, gap)
    and (pair.verdict == :clear) == is_clear(a, b, muting, gap)
}

spec fn are_the_differences(spans: [Span], a: Signal, b: Signal, muting: Muting) -> Bool {
  are_in_order(spans)
    and (every time: Int { is_in_a_span(spans, time) != match_at(a, b, muting, time) })
}

// Spans that are in order don't touch, so an unbroken stretch lies within just one of them.
proof fn stretch_is_in_one_span(
  spans: [Span],
  a: Signal,
  b: Signal,
  muting: Muting,
  limit: Gap,
  length: Int,
) {
  require are_the_differences(spans, a, b, muting), length > 0
  claim has_stretch(a, b, muting, limit, length)
    == (any span in spans { span.start + length <= min(span.end, limit) })

  prove every span in spans { not is_in_a_span(spans, span.end) }
  prove every span in spans {
    if span.start + length <= span.end {
      differ_throughout(a, b, muting, span.start, span.start + length)
    }
  }
}

pub fn judge(first: Signal, second: Signal, muting: Muting, gap: Gap) -> Pair {
  claim result.first == first and result.second == second
  claim is_true_to_signals(result, muting, gap)

  spans = differences(first, second, muting)
  distinct_at = spans.first()?.start
  differing_ms = time_before(spans, gap)
  longest_ms = longest_before(spans, gap)
  prove has_stretch(first, second, muting, gap, 0)
  prove every length in 1..=gap + 1 {
    has_stretch(first, second, muting, gap, length) == (length <= longest_ms)
  } by {
    stretch_is_in_one_span(spans, first, second, muting, gap, length)
  }

  verdict: Verdict = match distinct_at {
    none => :identical
    some(time) if time >= gap => :cut_short
    some(_) if longest_ms < noticeable_ms => :close
    some(_) => :clear
  }

  Pair { first, second, distinct_at, differing_ms, longest_ms, verdict }
}

// The harm to rule out: some burst cuts a signal off while it still matches another, and the report
// calls that pair safe.
pub proof fn no_burst_hides_a_pair(scans: [Signal], other: Signal, muting: Muting, gap: Gap) {
  claim every play in play_burst(scans, gap) {
    if play.outcome() == :cut_off
        and match_until(play.signal, other, muting, play.end - play.start) {
      judge(play.signal, other, muting, gap).verdict.is_confusable
        and judge(other, play.signal, muting, gap).verdict.is_confusable
    }
  }
}
