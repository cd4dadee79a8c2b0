// Stretches of time, and how much of them comes before the next scan.
import ./burst { Gap }

// A stretch of time, from `start` up to, but not including, `end`.
pub data Span { start: Int, end: Int } where 0 <= start < end

pub spec fn are_in_order(spans: [Span]) -> Bool {
  every later in 0..spans.size {
    every earlier in 0..later { spans[earlier].end < spans[later].start }
  }
}

pub spec fn is_in_a_span(spans: [Span], time: Int) -> Bool {
  any span in spans { span.start <= time < span.end }
}

spec fn clipped_total(spans: [Span], limit: Int) -> Int {
  spans.sum(span => min(span.end, limit) - min(span.start, limit))
}

// Spans that are in order don't overlap, so no millisecond is counted twice.
proof fn counts_each(spans: [Span], limit: Int) {
  require are_in_order(spans), limit >= 0
  claim clipped_total(spans, limit) == range_list(0, limit).count(time => is_in_a_span(spans, time))

  if limit > 0 { counts_each(spans, limit - 1) }
}

pub fn time_before(spans: [Span], limit: Gap) -> Int {
  proved require are_in_order(spans)
  claim result == range_list(0, limit).count(time => is_in_a_span(spans, time))

  proof counts_each(spans, limit)
  spans.sum(span => min(span.end, limit) - min(span.start, limit))
}

pub fn longest_before(spans: [Span], limit: Gap) -> Int {
  claim 0 <= result <= limit
  claim every span in spans { min(span.end, limit) - span.start <= result }
  claim result == 0 or (any span in spans { min(span.end, limit) - span.start == result })

  var longest = 0
  for span in spans { longest = max(longest, min(span.end, limit) - span.start) }
  longest
}
