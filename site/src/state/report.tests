// All that the page reports, against a plain model that looks at every millisecond. The model is
// written from README.md, and mustn't call the report's own code.
import json
import random
import test_tabs { BrowserTab, css }
import ../rules/burst { Gap }
import ../rules/helpers {
  Sketch, Sketches, SmallMs, painted, profile_of, signal_of, sketched_profile,
}
import ../rules/muting { Muting }
import ../rules/profile { Profile }
import ../rules/pulse { Cue, Track }
import ../rules/pulse_table { PulseTable }
import ../rules/signal { Priority, Signal }
import ../views/steps { headline_color, open_with }

with test_tabs

// No sketched signal lasts longer, and no gap here is longer.
const horizon = 250

const tiles: List<(Text, Muting)> = [
  ("All senses", Muting {}),
  ("Ear and feel", Muting { light: true }),
  ("Eye and feel", Muting { tone: true }),
  ("Eye and ear", Muting { vibration: true }),
  ("Eye alone", Muting { tone: true, vibration: true }),
  ("Ear alone", Muting { light: true, vibration: true }),
  ("Feel alone", Muting { light: true, tone: true }),
]

data PlainPair { first: Text, second: Text, distinct_at: Int?, differing_ms: Int, longest_ms: Int }

// What's on in each millisecond, for each unmuted track.
fn noticed(source: Signal, muted: Muting) -> List<List<Cue?>> {
  tracks = [
    (Track.light, muted.light),
    (Track.tone, muted.tone),
    (Track.vibration, muted.vibration),
  ]
  tracks
    .filter(((_, is_muted)) => not is_muted)
    .map(((track, _)) => painted(source, track, horizon))
}

fn longest_run(differs: [Bool]) -> Int {
  var longest = 0, run = 0
  for is_different in differs {
    run = if is_different { run + 1 } else { 0 }
    longest = max(longest, run)
  }

  longest
}

fn plain_pairs(saved: Profile, muted: Muting) -> List<PlainPair> {
  cells = saved.signals.map(source => noticed(source, muted))
  var found = List<PlainPair>()
  for i, a in cells {
    for j, b in cells {
      if j <= i { continue }
      var differs = List.filled(horizon, false)
      for track in 0..a.size {
        for time in 0..horizon {
          if a[track][time] != b[track][time] { differs[time] = true }
        }
      }

      found.push(PlainPair {
        first: saved.signals[i].name,
        second: saved.signals[j].name,
        distinct_at: differs.find(true),
        differing_ms: differs[..saved.gap].count(it => it),
        longest_ms: longest_run(differs[..saved.gap]),
      })
    }
  }

  found
}

fn plain_confusable(saved: Profile, muted: Muting) -> List<PlainPair> {
  plain_pairs(saved, muted).filter(pair => pair.differing_ms == 0)
}

fn plain_unnoticed(saved: Profile, muted: Muting) -> List<Signal> {
  saved.signals.filter(source => {
    noticed(source, muted).all(track => track[..saved.gap].all(cue => cue is none))
  })
}

fn plain_verdict(pair: PlainPair) -> Text {
  if pair.distinct_at is none { return "Identical" }
  match pair.longest_ms {
    0 => "Cut too soon"
    1..=49 => "Close call"
    else => "Clear"
  }
}

fn plain_close(saved: Profile, muted: Muting) -> List<PlainPair> {
  plain_pairs(saved, muted).filter(pair => plain_verdict(pair) == "Close call")
}

fn close_calls(found: [PlainPair]) -> Text {
  found.count(pair => plain_verdict(pair) == "Close call").with_noun("close call", "close calls")
}

fn expect_table(tab: BrowserTab, saved: Profile, muted: Muting) {
  found = plain_pairs(saved, muted)
  rows = tab.texts(css("#report tbody tr:has(.pair-name)"))
  expect rows.size == found.size
  for pair in found {
    after = pair.distinct_at.map(time => "{time} ms") else "never"
    figures = "{plain_verdict(pair)} {after} {pair.differing_ms} of {saved.gap} ms"
    expect rows.any(row => row.starts_with("{pair.first} / {pair.second} {figures}"))
  }

  worst_first = ["Identical", "Cut too soon", "Close call", "Clear"].flat_map(
    label => found.map(plain_verdict).filter(verdict => verdict == label)
  )
  expect tab.texts(css("#report tbody .badge")) == worst_first

  confusable = found.count(pair => pair.differing_ms == 0)
  clear = found.count(pair => plain_verdict(pair) == "Clear")
  expect tab.count(css("#report tbody .badge.danger")) == confusable
  counts = "{confusable} confusable, {close_calls(found)}, {clear} clear"
  expect tab.texts(css("#report > header p"))
    == ["{found.size.with_noun("pair", "pairs")}: {counts}"]
}

fn expect_marks(tab: BrowserTab, saved: Profile, muted: Muting) {
  confusable = plain_confusable(saved, muted)
  names = saved.signals.map(source => "{source.name}")
  expect tab.texts(css("[role=tab]:has(.lookalike)"))
    == names.filter(name => confusable.any(pair => pair.first == name or pair.second == name))
  expect tab.texts(css("#report .alert")) == plain_unnoticed(saved, muted).map(source => {
    "“{source.name}” gives nothing on an unmuted track before the next scan."
  })
}

fn plain_tile(saved: Profile, muted: Muting) -> Text {
  found = plain_pairs(saved, muted)
  counts = [
    "{found.count(pair => pair.differing_ms == 0)} confusable",
    "{plain_unnoticed(saved, muted).size} unnoticed",
    close_calls(found),
  ]
  counts.first_where(count => not count.starts_with("0 ")) else "Clear"
}

fn expect_tiles(tab: BrowserTab, saved: Profile) {
  briefs = tiles.map(((_, muted)) => plain_tile(saved, muted))
  expect tab.texts(css(".tile span")) == tiles.map(((senses, _)) => senses)
  expect tab.texts(css(".tile strong")) == briefs
  expect tab.texts(css(".tile.is-alarming strong"))
    == briefs.filter(brief => brief.ends_with("confusable"))
  expect tab.texts(css(".tile.is-alarming strong, .tile.is-doubtful strong"))
    == briefs.filter(brief => brief != "Clear")
}

fn opening(muted: Muting) -> Text {
  match tiles.first_where(((_, other)) => other == muted) {
    some((senses, _)) => "By {senses.lower_ascii()}"
    none => "With every track muted"
  }
}

fn see_why(tab: BrowserTab, color: Str, pressing: Muting) {
  expect headline_color(tab) == color
  tab.click("See why")
  expect ["Looking away", "Earplugs", "Gloves"].map(gear => tab.is_checked(gear))
    == [pressing.light, pressing.tone, pressing.vibration]
}

// The table's first pair, which has to be one of `found`, and be the one that's drawn side by side.
fn top_pair(tab: BrowserTab, found: [PlainPair]) -> Text {
  top = tab.texts(css(".pair-name"))[0]
  expect tab.texts(css("#comparison h3")) == [top]
  named = found.first_where(pair => "{pair.first} / {pair.second}" == top)
    else panic("See why shows a pair that's at fault")
  "“{named.first}” and “{named.second}”"
}

fn expect_headline(tab: BrowserTab, saved: Profile, muted: Muting) {
  sentence = tab.texts(css(".headline p"))
  candidates = [muted] + tiles.map(((_, other)) => other)
  if candidates.first_where(it => not plain_confusable(saved, it).is_empty()) is some(pressing) {
    see_why(tab, "red", pressing)
    confusable = plain_confusable(saved, pressing)
    others = (confusable.size - 1).with_noun("other pair", "other pairs")
    more = if confusable.size > 1 { " So could {others}." } else { "" }
    named = top_pair(tab, confusable)
    expect sentence == ["{opening(pressing)}, {named} could be confused.{more}"]
    expect tab.count(css("#comparison .badge.danger")) == 1
    return
  }

  if candidates.first_where(it => not plain_unnoticed(saved, it).is_empty()) is some(pressing) {
    see_why(tab, "amber", pressing)
    named = "“{plain_unnoticed(saved, pressing)[0].name}”"
    expect sentence == ["{opening(pressing)}, {named} could go unnoticed."]
    expect tab.texts(css("#report .alert"))[0].starts_with(named)
    return
  }

  if candidates.first_where(it => not plain_close(saved, it).is_empty()) is some(pressing) {
    see_why(tab, "amber", pressing)
    named = top_pair(tab, plain_close(saved, pressing))
    expect sentence == ["{opening(pressing)}, {named} are a close call."]
    return
  }

  expect sentence == ["Every pair differs within {saved.gap} ms, by any one sense."]
  expect headline_color(tab) == "green"
}

fn expect_report(saved: Profile, muted: Muting) {
  tab = open_with(saved, muted: muted)
  expect_table(tab, saved, muted)
  expect_marks(tab, saved, muted)
  expect_tiles(tab, saved)
  expect_headline(tab, saved, muted)
}

test "the page reports what the model finds" (sketches: Sketches, tens: SmallMs, muted: Muting) {
  set_time_limit(120s)
  expect_report(sketched_profile(sketches, 50 + tens * 10), muted)
}

type Notch = Int where 0 <= it <= 4

// Most sketches have a confusable pair, which hides all else from the headline. Here, each track's
// pulse ends at another time in each signal, so no two match.
test "so it does when no pair is confusable" (notches: [[Notch; 3]; 3], muted: Muting) {
  set_time_limit(120s)
  var signals = List<(Str, Signal)>()
  for index, name in ["A", "B", "C"] {
    var pulses = List<(Cue, Int, Int)>()
    for track, cue in [Cue.green, :high, :strong] {
      end = notches[index][track] * 51 + (index + track) % 3
      if end > 0 { pulses.push((cue, 0, end)) }
    }

    signals.push((name, signal_of(pulses)))
  }

  expect_report(profile_of(signals, gap: horizon), muted)
}

test "a pair is reported whatever its two priorities are" {
  set_time_limit(120s)
  one_buzz: Sketch = [(:green, 0, 9), (:high, 0, 9), (:strong, 0, 4)]
  two_buzzes: Sketch = [(:red, 0, 9), (:strong, 0, 4), (:strong, 10, 4)]
  saved = sketched_profile(
    [(one_buzz, Priority.all[each(0..4)]), (two_buzzes, Priority.all[each(0..4)])],
    100,
  )

  // These were worked out by hand, to check the model too.
  expect tiles.map(((_, muted)) => plain_tile(saved, muted))
    == List<Text>.filled(5, "Clear") + ["1 unnoticed", "1 confusable"]
  expect_report(saved, Muting { light: true, tone: true })
}

// The signals that a scanner gets from the JSON download.
fn downloaded(tab: BrowserTab, gap: Gap) -> Profile {
  tab.click("Download JSON")
  tables = json.decode<List<PulseTable>>(tab.downloads().reversed()[0].text())
  var signals = List<(Str, Signal)>()
  for table in tables {
    pulses = (table.light + table.tone + table.vibration).filter_map(
      row => (try row.cue, row.start_ms, row.start_ms + row.duration_ms)
    )
    signals.push((table.signal, signal_of(pulses)))
  }

  profile_of(signals, gap: gap)
}

table badness(verdict: Str) -> Int {
  "Clear"      => 0
  "Close call" => 1
  else         => 2
}

fn plain_warnings(drawn: Profile, exported: Profile) -> List<Text> {
  // For each pair, the worst that it has fallen to so far, and where.
  var falls = plain_pairs(drawn, Muting {}).map(pair => (pair, 0, Muting {}))
  for (_, muted) in tiles {
    (before, after) = (plain_pairs(drawn, muted), plain_pairs(exported, muted))
    for at, pair in after {
      (was, now) = (badness(plain_verdict(before[at])), badness(plain_verdict(pair)))
      if now > was and now > falls[at].1 { falls[at] = (pair, now, muted) }
    }
  }

  var confusable = List<Text>(), missed = List<Text>(), close = List<Text>()
  for (pair, fall, muted) in falls {
    named = "{opening(muted)}, “{pair.first}” and “{pair.second}”"
    if fall == 2 { confusable.push("{named} could be confused.") }
    if fall == 1 { close.push("{named} are a close call.") }
  }

  for source in drawn.signals {
    (_, muted) = tiles.first_where(((_, it)) => {
      plain_unnoticed(exported, it).any(other => other.name == source.name)
        and not plain_unnoticed(drawn, it).has(source)
    }) else continue

    missed.push("{opening(muted)}, “{source.name}” could go unnoticed.")
  }

  confusable + missed + close
}

// Rounding brings some of these together, parts others, and moves the last two to the next scan.
const spans = [(0, 80), (0, 110), (0, 120), (0, 160), (20, 129), (180, 240), (190, 240)]

// The dialog needs Chromium, where a run takes seconds. So this draws just 24 profiles.
test "Export names just what the model finds worse in the download" {
  set_time_limit(120s)
  var rng = random.new(each(0..24))
  var signals = List<(Str, Signal)>()
  for name in ["D", "A", "C", "B"] {
    var pulses = List<(Cue, Int, Int)>()
    for cue in [Cue.green, :high, :strong] {
      (start, end) = spans[rng.below(spans.size)]
      pulses.push((cue, start, end))
    }

    signals.push((name, signal_of(pulses, length: 300)))
  }

  drawn = profile_of(signals)
  tab = open_with(drawn, muted: tiles[rng.below(tiles.size)].1)
  tab.click("Export")
  for ms in [20, 50] {
    tab.type("Time step", "{ms} ms")
    expect tab.texts(css("dialog .setbacks li"))
      == plain_warnings(drawn, downloaded(tab, drawn.gap))
  }
}
