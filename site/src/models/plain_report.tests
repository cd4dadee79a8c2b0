// A plain model of the report, which looks at every millisecond. It's written from README.md, and
// mustn't call the report's own code.
import ../rules/muting { Muting }
import ../rules/profile { Profile }
import ../rules/signal { Signal }
import ./senses { nothing, sensed }

// No sketched signal lasts longer, and no gap here is longer.
pub const horizon = 250

pub data PlainPair {
  first: Text,
  second: Text,
  distinct_at: Int?,
  differing_ms: Int,
  longest_ms: Int,
}

fn longest_run(differs: [Bool]) -> Int {
  var longest = 0, run = 0
  for is_different in differs {
    run = if is_different { run + 1 } else { 0 }
    longest = max(longest, run)
  }

  longest
}

pub fn plain_pairs(saved: Profile, muted: Muting) -> List<PlainPair> {
  cells = saved.signals.map(source => sensed(source, muted, horizon))
  var found = List<PlainPair>()
  for i, a in cells {
    for j, b in cells {
      if j <= i { continue }
      differs = List.filled_by(horizon, time => a[time] != b[time])
      found.push(PlainPair {
        first: saved.signals[i].name,
        second: saved.signals[j].name,
        distinct_at: differs.find(true),
        differing_ms: differs[..saved.gap].count(it => it),
        longest_ms: longest_run(differs[..saved.gap]),
      })
    }
  }

  found
}

pub fn plain_confusable(saved: Profile, muted: Muting) -> List<PlainPair> {
  plain_pairs(saved, muted).filter(pair => pair.differing_ms == 0)
}

pub fn plain_unnoticed(saved: Profile, muted: Muting) -> List<Signal> {
  saved.signals.filter(
    source => sensed(source, muted, horizon)[..saved.gap].all(it => it == nothing)
  )
}

pub fn plain_verdict(pair: PlainPair) -> Text {
  if pair.distinct_at is none { return "Identical" }
  match pair.longest_ms {
    0 => "Cut too soon"
    1..=49 => "Close call"
    else => "Clear"
  }
}

pub fn plain_close(saved: Profile, muted: Muting) -> List<PlainPair> {
  plain_pairs(saved, muted).filter(pair => plain_verdict(pair) == "Close call")
}
