// The report's findings, in words.
import ./compare { differ_on }
import ./muting { Muting }
import ./pulse { Track }
import ./report { Pair }
import ./signal { Signal }

table absence(track: Track) -> Str {
  :light     => "no light"
  :tone      => "no beep"
  :vibration => "no buzz"
}

fn output(source: Signal, track: Track, time: Int) -> Text {
  source.cue_at(track, time)?.label else absence(track)
}

pub fn names(pair: Pair) -> Text { "{pair.first.name} / {pair.second.name}" }

// What each of the two gives at the moment that they part, as in "green light / red light".
pub fn first_difference(pair: Pair, muted: Muting) -> Text? {
  time = try pair.distinct_at
  track = try Track.all.first_where(it => differ_on(it, pair.first, pair.second, muted, time))
  "{output(pair.first, track, time)} / {output(pair.second, track, time)}"
}

pub fn tally(pairs: [Pair]) -> Text {
  confusable = pairs.count(pair => pair.verdict.is_confusable)
  close = pairs.count(pair => pair.verdict == :close).with_noun("close call", "close calls")
  clear = pairs.count(pair => pair.verdict == :clear)
  "{pairs.size.with_noun("pair", "pairs")}: {confusable} confusable, {close}, {clear} clear"
}
