// The report's findings, in words.
import ./compare { differ_on }
import ./muting { Muting }
import ./pulse { Track }
import ./report { Pair, noticeable_ms }
import ./signal { Signal }

table absence(track: Track) -> Str {
  :light     => "no light"
  :tone      => "no beep"
  :vibration => "no buzz"
}

fn output(source: Signal, track: Track, time: Int) -> Text {
  source.cue_at(track, time)?.label else absence(track)
}

pub fn names(pair: Pair) -> Text { "{pair.first.name} / {pair.second.name}" }

// What each of the two gives at the moment that they part, as in "green light / red light".
pub fn first_difference(pair: Pair, muted: Muting) -> Text? {
  time = try pair.distinct_at
  track = try Track.all.first_where(it => differ_on(it, pair.first, pair.second, muted, time))
  "{output(pair.first, track, time)} / {output(pair.second, track, time)}"
}

pub fn tally(pairs: [Pair]) -> Text {
  confusable = pairs.count(pair => pair.verdict.is_confusable)
  close = pairs.count(pair => pair.verdict == :close).with_noun("close call", "close calls")
  clear = pairs.count(pair => pair.verdict == :clear)
  "{pairs.size.with_noun("pair", "pairs")}: {confusable} confusable, {close}, {clear} clear"
}

pub fn explanation(pair: Pair, gap: Int) -> Text {
  time = pair.distinct_at else return "They match on every unmuted track, however long they play."
  match pair.verdict {
    :identical | :cut_short => "They match for {time} ms, and the next scan can come at {gap} ms. "
      + "Make them differ sooner."
    :close => "They part at {time} ms, but differ for only {pair.differing_ms} ms before the next "
      + "scan. Under {noticeable_ms} ms is easy to miss."
    :clear => "They part at {time} ms, and differ for {pair.differing_ms} ms before the next scan."
  }
}
