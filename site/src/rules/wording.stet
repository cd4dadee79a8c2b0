// What the report and the export find, in words.
import ./compare { differ_on }
import ./muting { Muting }
import ./outlook { Outlook }
import ./pulse { Track }
import ./rounding { ExportRefusal, TimeStep }
import ./setbacks { Setback }
import ./signal { Signal }
import ./verdict { Pair, noticeable_ms }

table absence(track: Track) -> Str {
  :light     => "no light"
  :tone      => "no beep"
  :vibration => "no buzz"
}

fn output(source: Signal, track: Track, time: Int) -> Text {
  source.cue_at(track, time)?.label else absence(track)
}

pub fn names(pair: Pair) -> Text { "{pair.first.name} / {pair.second.name}" }

// What each of the two gives at the moment that they part, as in "green light / red light".
pub fn first_difference(pair: Pair, muted: Muting) -> Text? {
  time = try pair.distinct_at
  track = try Track.all.first_where(it => differ_on(it, pair.first, pair.second, muted, time))
  "{output(pair.first, track, time)} / {output(pair.second, track, time)}"
}

pub fn tally(pairs: [Pair]) -> Text {
  confusable = pairs.count(pair => pair.verdict.is_confusable)
  close = pairs.count(pair => pair.verdict == :close).with_noun("close call", "close calls")
  clear = pairs.count(pair => pair.verdict == :clear)
  "{pairs.size.with_noun("pair", "pairs")}: {confusable} confusable, {close}, {clear} clear"
}

pub fn explanation(pair: Pair, gap: Int) -> Text {
  time = pair.distinct_at else return "They match on every unmuted track, however long they play."
  match pair.verdict {
    :identical | :cut_short => "They match for {time} ms, and the next scan can come at {gap} ms. "
      + "Make them differ sooner."
    :close => "They part at {time} ms, and differ for {pair.differing_ms} ms before the next scan, "
      + "but the longest stretch is only {pair.longest_ms} ms. "
      + "Under {noticeable_ms} ms is easy to miss."
    :clear => "They part at {time} ms, and differ for {pair.differing_ms} ms before the next scan."
  }
}

table senses(no_light: Bool, no_tone: Bool, no_vibration: Bool) -> Str {
  false | false | false => "All senses"
  true  | false | false => "Ear and feel"
  false | true  | false => "Eye and feel"
  false | false | true  => "Eye and ear"
  false | true  | true  => "Eye alone"
  true  | false | true  => "Ear alone"
  true  | true  | false => "Feel alone"
  true  | true  | true  => "No senses"
}

pub fn senses_left(muted: Muting) -> Text { senses(muted.light, muted.tone, muted.vibration) }

// How a sentence about a worker with this muting begins.
pub fn under(muted: Muting) -> Text {
  if Track.all.all(track => muted.mutes(track)) { return "With every track muted" }
  "By {senses_left(muted).lower_ascii()}"
}

// The headline and Export's warning both speak in these three sentences.
pub fn could_be_confused(a: Signal, b: Signal, muted: Muting) -> Text {
  "{under(muted)}, “{a.name}” and “{b.name}” could be confused."
}

pub fn could_go_unnoticed(signal: Signal, muted: Muting) -> Text {
  "{under(muted)}, “{signal.name}” could go unnoticed."
}

pub fn are_a_close_call(a: Signal, b: Signal, muted: Muting) -> Text {
  "{under(muted)}, “{a.name}” and “{b.name}” are a close call."
}

// The worst thing in an outlook, in a word or two.
pub fn in_brief(outlook: Outlook) -> Text {
  claim if outlook.confusable > 0 { result == "{outlook.confusable} confusable" }
  claim (result == "Clear")
    == (outlook.confusable <= 0 and outlook.unnoticed <= 0 and outlook.close <= 0)

  if outlook.confusable > 0 { return "{outlook.confusable} confusable" }
  if outlook.unnoticed > 0 { return "{outlook.unnoticed} unnoticed" }
  if outlook.close > 0 { outlook.close.with_noun("close call", "close calls") } else { "Clear" }
}

// A pulse or a silence that lasts a whole step always survives, wherever it starts.
pub fn what_to_mend(refusal: ExportRefusal, signal: Signal, step: TimeStep) -> Text {
  match refusal {
    :uneven_length => "Its length, {signal.length} ms, isn't a whole number of steps. "
      + "Make it a multiple of {step.ms}, such as {signal.length.ceil_div(step.ms) * step.ms} ms."
    :lost_pulse(lost) => "The {lost.cue.label} from {lost.start} to {lost.end} ms would shrink to "
      + "nothing. Make it last {step.ms} ms or more."
    :lost_silence(track, start, end) => "The silence from {start} to {end} ms on the {track.name} "
      + "track would vanish, so two pulses would run together. Make it last {step.ms} ms or more."
  }
}

pub fn what_worsens(setback: Setback, signals: [Signal]) -> Text {
  match setback {
    :confusable(a, b, tile) => could_be_confused(signals[a], signals[b], tile)
    :unnoticed(a, tile) => could_go_unnoticed(signals[a], tile)
    :close(a, b, tile) => are_a_close_call(signals[a], signals[b], tile)
  }
}
