// Export's warning, against the plain model's verdicts on the signals as drawn and as downloaded.
import json
import random
import test_tabs { BrowserTab, css }
import ../rules/burst { Gap }
import ../rules/helpers { profile_of, signal_of }
import ../rules/muting { Muting }
import ../rules/profile { Profile }
import ../rules/pulse { Cue }
import ../rules/pulse_table { PulseTable }
import ../rules/signal { Signal }
import ../views/steps { open_with }
import ./plain_report { plain_pairs, plain_unnoticed, plain_verdict }
import ./senses { opening, tiles }

with test_tabs

// The signals that a scanner gets from the JSON download.
fn downloaded(tab: BrowserTab, gap: Gap) -> Profile {
  tab.click("Download JSON")
  tables = json.decode<List<PulseTable>>(tab.downloads().reversed()[0].text())
  var signals = List<(Str, Signal)>()
  for table in tables {
    pulses = (table.light + table.tone + table.vibration).filter_map(
      row => (try row.cue, row.start_ms, row.start_ms + row.duration_ms)
    )
    signals.push((table.signal, signal_of(pulses)))
  }

  profile_of(signals, gap: gap)
}

table badness(verdict: Str) -> Int {
  "Clear"      => 0
  "Close call" => 1
  else         => 2
}

fn plain_warnings(drawn: Profile, exported: Profile) -> List<Text> {
  // For each pair, the worst that it has fallen to so far, and where.
  var falls = plain_pairs(drawn, Muting {}).map(pair => (pair, 0, Muting {}))
  for (_, muted) in tiles {
    (before, after) = (plain_pairs(drawn, muted), plain_pairs(exported, muted))
    for at, pair in after {
      (was, now) = (badness(plain_verdict(before[at])), badness(plain_verdict(pair)))
      if now > was and now > falls[at].1 { falls[at] = (pair, now, muted) }
    }
  }

  var confusable = List<Text>(), missed = List<Text>(), close = List<Text>()
  for (pair, fall, muted) in falls {
    named = "{opening(muted)}, “{pair.first}” and “{pair.second}”"
    if fall == 2 { confusable.push("{named} could be confused.") }
    if fall == 1 { close.push("{named} are a close call.") }
  }

  for source in drawn.signals {
    (_, muted) = tiles.first_where(((_, it)) => {
      plain_unnoticed(exported, it).any(other => other.name == source.name)
        and not plain_unnoticed(drawn, it).has(source)
    }) else continue

    missed.push("{opening(muted)}, “{source.name}” could go unnoticed.")
  }

  confusable + missed + close
}

// Rounding brings some of these together, parts others, and moves the last two to the next scan.
const spans = [(0, 80), (0, 110), (0, 120), (0, 160), (20, 129), (180, 240), (190, 240)]

// The dialog needs Chromium, where a run takes seconds. So this draws just 24 profiles.
test "Export names just what the model finds worse in the download" {
  set_time_limit(120s)
  var rng = random.new(each(0..24))
  var signals = List<(Str, Signal)>()
  for name in ["D", "A", "C", "B"] {
    var pulses = List<(Cue, Int, Int)>()
    for cue in [Cue.green, :high, :strong] {
      (start, end) = spans[rng.below(spans.size)]
      pulses.push((cue, start, end))
    }

    signals.push((name, signal_of(pulses, length: 300)))
  }

  drawn = profile_of(signals)
  tab = open_with(drawn, muted: tiles[rng.below(tiles.size)].1)
  tab.click("Export")
  for ms in [20, 50] {
    tab.type("Time step", "{ms} ms")
    expect tab.texts(css("dialog .setbacks li"))
      == plain_warnings(drawn, downloaded(tab, drawn.gap))
  }
}
