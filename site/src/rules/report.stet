// Which pairs of signals a worker could confuse.
//
// Any signal can be cut off by the very next scan, since that may call for the same signal again.
// So each pair is judged on its first `gap` milliseconds, whatever order the scans come in.
import ./burst { Gap, play_burst }
import ./compare { Span, differences, match_at, match_until }
import ./muting { Muting }
import ./signal { Signal }

// A rule of thumb: a difference that lasts less than this is easy to miss.
pub const noticeable_ms = 50

// These go from worst to best.
pub table Verdict | label: Str     | is_confusable: Bool {
  identical       | "Identical"    | true
  cut_short       | "Cut too soon" | true
  close           | "Close call"   | false
  clear           | "Clear"        | false
}

pub data Pair {
  first: Signal,
  second: Signal,
  // How soon the two first differ, if they're left to play.
  distinct_at: Int?,
  // For how long in all they differ before the next scan.
  differing_ms: Int,
  verdict: Verdict,
}

pub fn Pair.ids(self) -> (Int, Int) { (@first.id, @second.id) }
pub fn Pair.has(self, id: Int) -> Bool { @first.id == id or @second.id == id }

fn time_before(spans: [Span], limit: Gap) -> Int {
  spans.sum(span => min(span.end, limit) - min(span.start, limit))
}

pub fn judge(first: Signal, second: Signal, muting: Muting, gap: Gap) -> Pair {
  claim result.first == first and result.second == second
  claim result.verdict.is_confusable == match_until(first, second, muting, gap)
  claim (result.verdict == :identical) == (result.distinct_at is none)
  claim match result.distinct_at {
    some(time) =>
      match_until(first, second, muting, time) and not match_at(first, second, muting, time)
    none => every time: Int { match_at(first, second, muting, time) }
  }

  spans = differences(first, second, muting)
  distinct_at = spans.first()?.start
  differing_ms = time_before(spans, gap)
  verdict: Verdict = match distinct_at {
    none => :identical
    some(time) if time >= gap => :cut_short
    some(_) if differing_ms < noticeable_ms => :close
    some(_) => :clear
  }

  Pair { first, second, distinct_at, differing_ms, verdict }
}

spec fn has_pair(pairs: [Pair], first: Signal, second: Signal) -> Bool {
  any pair in pairs { pair.first == first and pair.second == second }
}

// Whether `pairs` has every pair among the first `count` signals.
spec fn covers(pairs: [Pair], signals: [Signal], count: Int) -> Bool {
  every later in 0..min(count, signals.size) {
    every earlier in 0..later { has_pair(pairs, signals[earlier], signals[later]) }
  }
}

// Every pair of the signals, with the worst first.
pub fn all_pairs(signals: [Signal], muting: Muting, gap: Gap) -> List<Pair> {
  claim covers(result, signals, signals.size)
  claim every pair in result {
    pair.verdict.is_confusable == match_until(pair.first, pair.second, muting, gap)
  }

  var pairs = List<Pair>()
  for later, second in signals {
    for earlier in 0..later {
      invariant covers(pairs, signals, later)
      invariant every done in 0..earlier { has_pair(pairs, signals[done], second) }

      pairs.push(judge(signals[earlier], second, muting, gap))
    }
  }

  pairs.sort_by(pair => (Int(pair.verdict), -(pair.distinct_at else 0), pair.differing_ms))
  pairs
}

// The harm to rule out: some burst cuts a signal off while it still matches another, and the report
// calls that pair safe.
pub proof fn no_burst_hides_a_pair(scans: [Signal], other: Signal, muting: Muting, gap: Gap) {
  claim every play in play_burst(scans, gap) {
    if play.outcome() == :cut_off and match_until(play.signal, other, muting, play.duration()) {
      judge(play.signal, other, muting, gap).verdict.is_confusable
        and judge(other, play.signal, muting, gap).verdict.is_confusable
    }
  }
}

// Whether the next scan can come before the signal has given anything on an unmuted track.
pub fn goes_unnoticed(signal: Signal, muting: Muting, gap: Gap) -> Bool {
  signal.pulses.all(pulse => muting.mutes(pulse.cue.track) or pulse.start >= gap)
}

// How the signals fare with some of the tracks muted.
pub data Outlook { muting: Muting, confusable: Int, close: Int, unnoticed: Int, worst: Pair? }

pub fn outlook(signals: [Signal], muting: Muting, gap: Gap) -> Outlook {
  pairs = all_pairs(signals, muting, gap)
  Outlook {
    muting,
    confusable: pairs.count(pair => pair.verdict.is_confusable),
    close: pairs.count(pair => pair.verdict == :close),
    unnoticed: signals.count(signal => goes_unnoticed(signal, muting, gap)),
    worst: pairs.first(),
  }
}
