// When two signals that start together can be told apart.
import ./muting { Muting }
import ./pulse { Track }
import ./signal { Signal }
import ./spans { Span, are_in_order }

// The brief's "match on every unmuted track". The code below doesn't use this, so that a slip in
// one can't hide behind the same slip in the other.
pub spec fn match_at(a: Signal, b: Signal, muting: Muting, time: Int) -> Bool {
  (muting.light or a.cue_at(:light, time) == b.cue_at(:light, time))
    and (muting.tone or a.cue_at(:tone, time) == b.cue_at(:tone, time))
    and (muting.vibration or a.cue_at(:vibration, time) == b.cue_at(:vibration, time))
}

pub spec fn match_until(a: Signal, b: Signal, muting: Muting, end: Int) -> Bool {
  every time in 0..end { match_at(a, b, muting, time) }
}

pub fn differ_on(track: Track, a: Signal, b: Signal, muting: Muting, time: Int) -> Bool {
  not muting.mutes(track) and a.cue_at(track, time) != b.cue_at(track, time)
}

// The span from `start` in which neither signal changes, and whether they differ during it.
fn steady_span(a: Signal, b: Signal, muting: Muting, start: Int, limit: Int) -> (Span, Bool) {
  require 0 <= start < limit
  claim result.0.start == start and result.0.end <= limit
  claim every time in start..result.0.end { match_at(a, b, muting, time) != result.1 }

  var end = limit
  for track in Track.all {
    if muting.mutes(track) { continue }
    end = b.next_change(track, start, a.next_change(track, start, end))
  }

  (Span { start, end }, Track.all.any(track => differ_on(track, a, b, muting, start)))
}

// All the times at which the two differ on an unmuted track, in order.
pub fn differences(a: Signal, b: Signal, muting: Muting) -> List<Span> {
  claim every span in result {
    every time in span.start..span.end { not match_at(a, b, muting, time) }
  }

  claim every time: Int {
    match_at(a, b, muting, time) or (any span in result { span.start <= time < span.end })
  }

  claim are_in_order(result)

  limit = max(a.length, b.length)
  var spans = List<Span>(), start = 0
  while start < limit {
    invariant every found in spans { found.end <= start }

    (span, differs) = steady_span(a, b, muting, start, limit)
    start = span.end
    if not differs { continue }
    if spans.last()?.end == span.start {
      spans[spans.size - 1].end = span.end
    } else {
      spans.push(span)
    }
  }

  spans
}
