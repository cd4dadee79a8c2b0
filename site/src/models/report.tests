// All that the page reports of a profile, against the plain model.
import test_tabs { BrowserTab, css }
import ../rules/helpers {
  Sketch, Sketches, SmallMs, by_feel, profile_of, signal_of, sketched_profile,
}
import ../rules/muting { Muting }
import ../rules/profile { Profile }
import ../rules/pulse { Cue }
import ../rules/signal { Priority, Signal }
import ../views/steps { headline_color, muting_of, open_with }
import ./plain_report {
  PlainPair, horizon, plain_close, plain_confusable, plain_pairs, plain_unnoticed, plain_verdict,
}
import ./senses { opening, tiles }

with test_tabs

fn close_calls(found: [PlainPair]) -> Text {
  found.count(pair => plain_verdict(pair) == "Close call").with_noun("close call", "close calls")
}

fn expect_table(tab: BrowserTab, saved: Profile, muted: Muting) {
  found = plain_pairs(saved, muted)
  rows = tab.texts(css("#report tbody tr:has(.pair-name)"))
  expect rows.size == found.size
  for pair in found {
    after = pair.distinct_at.map(time => "{time} ms") else "never"
    figures = "{plain_verdict(pair)} {after} {pair.differing_ms} of {saved.gap} ms"
    expect rows.any(row => row.starts_with("{pair.first} / {pair.second} {figures}"))
  }

  worst_first = ["Identical", "Cut too soon", "Close call", "Clear"].flat_map(
    label => found.map(plain_verdict).filter(verdict => verdict == label)
  )
  expect tab.texts(css("#report tbody .badge")) == worst_first

  confusable = found.count(pair => pair.differing_ms == 0)
  clear = found.count(pair => plain_verdict(pair) == "Clear")
  expect tab.count(css("#report tbody .badge.danger")) == confusable
  counts = "{confusable} confusable, {close_calls(found)}, {clear} clear"
  expect tab.texts(css("#report > header p"))
    == ["{found.size.with_noun("pair", "pairs")}: {counts}"]
}

fn expect_marks(tab: BrowserTab, saved: Profile, muted: Muting) {
  confusable = plain_confusable(saved, muted)
  names = saved.signals.map(source => "{source.name}")
  expect tab.texts(css("[role=tab]:has(.lookalike)"))
    == names.filter(name => confusable.any(pair => pair.first == name or pair.second == name))
  expect tab.texts(css("#report .alert")) == plain_unnoticed(saved, muted).map(source => {
    "“{source.name}” gives nothing on an unmuted track before the next scan."
  })
}

fn plain_tile(saved: Profile, muted: Muting) -> Text {
  found = plain_pairs(saved, muted)
  counts = [
    "{found.count(pair => pair.differing_ms == 0)} confusable",
    "{plain_unnoticed(saved, muted).size} unnoticed",
    close_calls(found),
  ]
  counts.first_where(count => not count.starts_with("0 ")) else "Clear"
}

fn expect_tiles(tab: BrowserTab, saved: Profile) {
  briefs = tiles.map(((_, muted)) => plain_tile(saved, muted))
  expect tab.texts(css(".tile span")) == tiles.map(((senses, _)) => senses)
  expect tab.texts(css(".tile strong")) == briefs
  expect tab.texts(css(".tile.is-alarming strong"))
    == briefs.filter(brief => brief.ends_with("confusable"))
  expect tab.texts(css(".tile.is-alarming strong, .tile.is-doubtful strong"))
    == briefs.filter(brief => brief != "Clear")
}

fn see_why(tab: BrowserTab, color: Str, pressing: Muting) {
  expect headline_color(tab) == color
  tab.click("See why")
  expect muting_of(tab) == pressing
}

// The table's first pair, which has to be one of `found`, and be the one that's drawn side by side.
fn top_pair(tab: BrowserTab, found: [PlainPair]) -> Text {
  top = tab.texts(css(".pair-name"))[0]
  expect tab.texts(css("#comparison h3")) == [top]
  named = found.first_where(pair => "{pair.first} / {pair.second}" == top)
    else panic("See why shows a pair that's at fault")
  "“{named.first}” and “{named.second}”"
}

fn expect_headline(tab: BrowserTab, saved: Profile, muted: Muting) {
  sentence = tab.texts(css(".headline p"))
  candidates = [muted] + tiles.map(((_, other)) => other)
  if candidates.first_where(it => not plain_confusable(saved, it).is_empty()) is some(pressing) {
    see_why(tab, "red", pressing)
    confusable = plain_confusable(saved, pressing)
    others = (confusable.size - 1).with_noun("other pair", "other pairs")
    more = if confusable.size > 1 { " So could {others}." } else { "" }
    named = top_pair(tab, confusable)
    expect sentence == ["{opening(pressing)}, {named} could be confused.{more}"]
    expect tab.count(css("#comparison .badge.danger")) == 1
    return
  }

  if candidates.first_where(it => not plain_unnoticed(saved, it).is_empty()) is some(pressing) {
    see_why(tab, "amber", pressing)
    named = "“{plain_unnoticed(saved, pressing)[0].name}”"
    expect sentence == ["{opening(pressing)}, {named} could go unnoticed."]
    expect tab.texts(css("#report .alert"))[0].starts_with(named)
    return
  }

  if candidates.first_where(it => not plain_close(saved, it).is_empty()) is some(pressing) {
    see_why(tab, "amber", pressing)
    named = top_pair(tab, plain_close(saved, pressing))
    expect sentence == ["{opening(pressing)}, {named} are a close call."]
    return
  }

  expect sentence == ["Every pair differs within {saved.gap} ms, by any one sense."]
  expect headline_color(tab) == "green"
}

fn expect_report(saved: Profile, muted: Muting) {
  tab = open_with(saved, muted: muted)
  expect_table(tab, saved, muted)
  expect_marks(tab, saved, muted)
  expect_tiles(tab, saved)
  expect_headline(tab, saved, muted)
}

test "the page reports what the model finds" (sketches: Sketches, tens: SmallMs, muted: Muting) {
  set_time_limit(120s)
  expect_report(sketched_profile(sketches, 50 + tens * 10), muted)
}

type Notch = Int where 0 <= it <= 4

// Most sketches have a confusable pair, which hides all else from the headline. Here, each track's
// pulse ends at another time in each signal, so no two match.
test "the page reports what the model finds when no pair is confusable" (
  notches: [[Notch; 3]; 3],
  muted: Muting,
) {
  set_time_limit(120s)
  var signals = List<(Str, Signal)>()
  for index, name in ["A", "B", "C"] {
    var pulses = List<(Cue, Int, Int)>()
    for track, cue in [Cue.green, :high, :strong] {
      end = notches[index][track] * 51 + (index + track) % 3
      if end > 0 { pulses.push((cue, 0, end)) }
    }

    signals.push((name, signal_of(pulses)))
  }

  expect_report(profile_of(signals, gap: horizon), muted)
}

test "a pair is reported whatever its two priorities are" {
  set_time_limit(120s)
  one_buzz: Sketch = [(:green, 0, 9), (:high, 0, 9), (:strong, 0, 4)]
  two_buzzes: Sketch = [(:red, 0, 9), (:strong, 0, 4), (:strong, 10, 4)]
  saved = sketched_profile(
    [(one_buzz, Priority.all[each(0..4)]), (two_buzzes, Priority.all[each(0..4)])],
    100,
  )

  // These were worked out by hand, to check the model too.
  expect tiles.map(((_, muted)) => plain_tile(saved, muted))
    == List<Text>.filled(5, "Clear") + ["1 unnoticed", "1 confusable"]
  expect_report(saved, by_feel)
}
