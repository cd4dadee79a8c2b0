import test_tabs { BrowserTab, css, wait }
import ../rules/helpers { log_text, repeat_at }
import ../views/steps {
  choose, go_by_feel, log_color, log_counts, muting_of, open_log, open_with_log,
}

with test_tabs

test "a log's results wait for the end of a drag" {
  tab = open_with_log(repeat_at(1220))
  choose(tab, "Wrong item")
  go_by_feel(tab)
  before = log_counts(tab)

  // The lanes span 700 ms.
  lane = css("#lane-vibration")
  pixels_per_ms = tab.bounding_box(lane).width / 700.0
  tab.point_at(lane, 300.0 * pixels_per_ms, 23.0)
  tab.pointer_down()
  tab.point_at(lane, 190.0 * pixels_per_ms, 23.0)
  expect tab.is_visible("strong buzz, 110 to 290 ms") and log_counts(tab) == before
  tab.pointer_up()
  wait(50ms)
  expect log_counts(tab) == ["Good scan: 1 Clear", "Wrong item: 2 Clear"]
    and log_counts(tab) != before
  expect log_color(tab) == "green"
}

// The key is still down afterward.
fn hold_key(tab: BrowserTab, key: Str, steps: Int, after_each: fn()) {
  for step in 0..steps {
    if step == 0 { tab.key_down(key) } else { tab.key_repeat(key) }
    wait(33ms)
    after_each()
  }
}

test "a log's results wait for an arrow key's release, while the pulse moves" {
  tab = open_with_log(repeat_at(1220))
  choose(tab, "Wrong item")
  go_by_feel(tab)
  before = log_counts(tab)
  tab.focus("strong buzz, 220 to 400 ms")
  hold_key(tab, "left", 11, () => { expect log_counts(tab) == before })
  expect tab.is_visible("strong buzz, 110 to 290 ms")
  tab.key_up("left")
  wait(200ms)
  expect log_counts(tab) == ["Good scan: 1 Clear", "Wrong item: 2 Clear"]
    and log_counts(tab) != before
  expect log_color(tab) == "green"
}

test "whichever held key repeats an edit, each is saved, and the results follow once it stops" {
  set_time_limit(120s)
  scans = repeat_at(1220)
  tab = open_with_log(scans)
  choose(tab, "Wrong item")
  go_by_feel(tab)
  tab.focus("strong buzz, 220 to 400 ms")
  (modifiers, key, times) = each(
    ("", "left", "110 to 290"),
    ("shift", "right", "0 to 210"),
    ("ctrl", "z", "220 to 400"),
    ("ctrl shift", "z", "110 to 290"),
  )
  if key == "right" { tab.focus("strong buzz, 0 to 100 ms") }
  if key == "z" {
    for _ in 0..11 { tab.press("left") }
  }

  if modifiers == "ctrl shift" {
    for _ in 0..11 { tab.press("ctrl+z") }
  }

  wait(1s)

  for modifier in modifiers.words() { tab.key_down(modifier) }
  var shown = Set<List<Text>>(), stored = Set<Text?>()
  hold_key(tab, key, 11, () => {
    _ = shown.add(log_counts(tab))
    _ = stored.add(tab.stored(:unsent, "profile"))
  })

  expect shown.size == 1 and stored.size == 11 and tab.is_visible("strong buzz, {times} ms")

  // A key that's let go in another window is never reported.
  if each(true, false) { tab.key_up(key) }
  wait(700ms)
  settled = log_counts(tab)
  open_log(tab, log_text(scans))
  expect log_counts(tab) == settled and not shown.has(settled)
}

test "a log's results wait for a held key that mutes a track" {
  tab = open_with_log(repeat_at(1220))
  tab.click("Looking away")
  before = log_counts(tab)
  hold_key(tab, "e", 4, () => { expect log_counts(tab) != before })
  expect muting_of(tab) == Muting { light: true }
  tab.key_up("e")
  wait(200ms)
  expect log_counts(tab) == before
}
