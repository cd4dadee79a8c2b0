// Whether a scan in a log would have misled its worker.
import ./compare { differences, match_at }
import ./muting { Muting }
import ./replay { Replay, Turn, Window, is_in_window }
import ./signal { Signal }
import ./verdict { noticeable_ms }

// A scan gets the first of these that fits.
pub table ScanResult | label: Str {
  dropped            | "Dropped"
  confusable         | "Confusable"
  unnoticed          | "Unnoticed"
  close              | "Close call"
  clear              | "Clear"
}

// `other` is the signal that played instead, or the first that it's confusable with or close to.
pub data Finding { turn: Turn, result: ScanResult, other: Size? }

pub fn Finding.signal_name(self, signals: [Signal]) -> Text { signals[@turn.signal].name }

pub fn Finding.other_name(self, signals: [Signal]) -> Text? { signals[try @other].name }

// This is none if the window has no limit, or the scan never played.
pub fn Finding.window_ms(self) -> Int? {
  if @turn.fate is :played(window) { window } else { none }
}

// The window as a table's cell, with `unit` after its number. A dropped scan has none.
pub fn Finding.window_cell(self, unit: Str) -> Text? {
  if @result == :dropped { return none }
  if @window_ms() is some(ms) { "{ms}{unit}" } else { "no limit" }
}

pub spec fn match_throughout(a: Signal, b: Signal, muting: Muting, window: Window) -> Bool {
  every time: Int {
    if is_in_window(time, window) { match_at(a, b, muting, time) }
  }
}

spec fn differ_for_50_ms(a: Signal, b: Signal, muting: Muting, window: Window) -> Bool {
  any start: Size {
    is_in_window(start + 49, window)
      and (every time in start..start + 50 { not match_at(a, b, muting, time) })
  }
}

spec fn gives_nothing(signal: Signal, muting: Muting, window: Window) -> Bool {
  every pulse in signal.pulses {
    muting.mutes(pulse.cue.track) or not is_in_window(pulse.start, window)
  }
}

// The first signal in the list, other than the one at `own`, that passes the test.
spec fn first_other(signals: [Signal], own: Int, passes: fn(Signal) -> Bool) -> Size? {
  range_list(0, signals.size).find_where(place => place != own and passes(signals[place]))
}

pub spec fn is_true_to_turn(finding: Finding, signals: [Signal], muting: Muting) -> Bool {
  own = finding.turn.signal
  match finding.turn.fate {
    :dropped(instead) => finding.result == :dropped and finding.other == instead
    :played(window) => {
      twin = first_other(signals, own, it => match_throughout(signals[own], it, muting, window))
      near = first_other(signals, own, it => not differ_for_50_ms(signals[own], it, muting, window))
      if twin is not none {
        finding.result == :confusable and finding.other == twin
      } else if gives_nothing(signals[own], muting, window) {
        finding.result == :unnoticed and finding.other is none
      } else if near is not none {
        finding.result == :close and finding.other == near
      } else {
        finding.result == :clear and finding.other is none
      }
    }
  }
}

// A log has many scans and few signals. So each pair is compared just once, for the milliseconds
// that a window has to reach if the two are to differ at all, and for long enough. None is never.
data Parting { distinct_at: Size?, clear_at: Size? }

fn reaches(window: Window, time: Size?) -> Bool {
  time is some(at) and (window is not some(limit) or at < limit)
}

fn parting(a: Signal, b: Signal, muting: Muting) -> Parting {
  claim every window: Window {
    reaches(window, result.distinct_at) != match_throughout(a, b, muting, window)
  }

  claim every window: Window {
    reaches(window, result.clear_at) == differ_for_50_ms(a, b, muting, window)
  }

  spans = differences(a, b, muting)

  // Spans don't touch, so an unbroken stretch lies within just one of them.
  prove every span in spans { match_at(a, b, muting, span.end) }
  prove every start: Size {
    if (every time in start..start + 50 { not match_at(a, b, muting, time) }) {
      not match_at(a, b, muting, start)
        and (any span in spans { span.start <= start and start + 50 <= span.end })
    }
  }

  long = spans.first_where(span => span.end - span.start >= noticeable_ms)
  Parting {
    distinct_at: spans.first().map(span => span.start),
    clear_at: long.map(span => span.start + noticeable_ms - 1),
  }
}

fn noticed_at(signal: Signal, muting: Muting) -> Size? {
  claim every window: Window {
    reaches(window, result) != gives_nothing(signal, muting, window)
  }

  signal.pulses.filter(pulse => not muting.mutes(pulse.cue.track)).map(pulse => pulse.start).min()
}

// `partings` are those of the turn's signal, from each in the list.
fn finding_for(turn: Turn, partings: [Parting], noticed: Size?) -> Finding {
  window = match turn.fate {
    :dropped(instead) => return Finding { turn, result: :dropped, other: instead }
    :played(window) => window
  }

  for other, it in partings {
    if other != turn.signal and not reaches(window, it.distinct_at) {
      return Finding { turn, result: :confusable, other }
    }
  }

  if not reaches(window, noticed) { return Finding { turn, result: :unnoticed, other: none } }
  for other, it in partings {
    if other != turn.signal and not reaches(window, it.clear_at) {
      return Finding { turn, result: :close, other }
    }
  }

  Finding { turn, result: :clear, other: none }
}

pub fn judge_log(replay: Replay, muting: Muting) -> List<Finding> {
  claim result.size == replay.turns.size
  claim every i, finding in result {
    finding.turn == replay.turns[i] and is_true_to_turn(finding, replay.signals, muting)
  }

  // The harm to rule out: a worker gets just what another signal would give, and it isn't reported.
  claim every finding in result {
    every place, other in replay.signals {
      if finding.turn.fate is :played(window)
          and place != finding.turn.signal
          and match_throughout(replay.signals[finding.turn.signal], other, muting, window) {
        finding.result == :confusable
      }
    }
  }

  partings = replay.signals.map(a => replay.signals.map(b => parting(a, b, muting)))
  noticed = replay.signals.map(signal => noticed_at(signal, muting))
  replay.turns.map(turn => finding_for(turn, partings[turn.signal], noticed[turn.signal]))
}
