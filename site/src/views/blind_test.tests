import test_tabs { BrowserTab, css, open_tab, wait }
import ../speaker { Speaker }
import ./steps { QuietSpeaker, go_by_feel, handset_output, set_gap }

with test_tabs, Speaker = QuietSpeaker {}

fn status(tab: BrowserTab) -> Text { tab.texts(css(".blind-test p"))[0] }

fn watch(tab: BrowserTab, button: Str) -> Text {
  tab.click(button)
  wait(50ms)
  expect tab.texts(css(".screen")) == ["?"] and tab.count(css(".playhead")) == 0
  if handset_output(tab).contains("high beep") { "Good scan" } else { "Wrong item" }
}

test "both signals come up, and each guess is scored against what was played" {
  tab = open_tab("/")
  tab.click("Good scan / Wrong item")
  var right = 0
  for round in 1..=8 {
    played = watch(tab, "Play one at random")
    expect watch(tab, "Play it again") == played
    tab.click("It was Good scan")
    if played == "Good scan" { right += 1 }
    mark = if played == "Good scan" { "Right" } else { "No" }
    expect status(tab) == "{mark}, it was “{played}”. You have {right} of {round}."
  }

  expect 0 < right < 8
}

test "a change of conditions drops the score and the open question" {
  tab = open_tab("/")
  tab.click("Good scan / Wrong item")
  for button in ["Play one at random", "It was Good scan", "Play one at random", "Gloves"] {
    tab.click(button)
  }

  expect status(tab) == "Can you tell them apart yourself?"
}

test "a score at a quarter speed doesn't pass for one at full speed" {
  tab = open_tab("/")
  for button in ["¼×", "Play one at random", "It was Good scan"] { tab.click(button) }
  expect status(tab).ends_with("of 1.")
  tab.click("1×")
  expect status(tab) == "Can you tell them apart yourself?"
}

test "a score and a question last just as long as the conditions that they were made in" {
  set_time_limit(120s)
  tab = open_tab("/")
  tab.click("Good scan / Wrong item")
  has_question = each(false, true)

  // The speeds go from each one to each other.
  speeds: List<Text> = ["½×", "¼×", "1×", "¼×", "½×", "1×"]
  var speed = "1×"
  switches: List<Text> = ["Sound", "Sound", "Looking away", "Earplugs", "Gloves"]
  for change in speeds + switches + ["pace", "Good scan / Low battery"] {
    for button in ["Play one at random", "It was Good scan"] { tab.click(button) }
    expect status(tab).ends_with("of 1.")
    if has_question { tab.click("Play one at random") }
    before = status(tab)
    tab.click(speed)
    expect status(tab) == before

    if change == "pace" { set_gap(tab, 300) } else { tab.click(change) }
    if speeds.has(change) { speed = change }
    expect status(tab) == "Can you tell them apart yourself?"
    expect not tab.is_visible("It was Good scan")
  }
}

test "a confusable pair really does feel the same, whichever is played" {
  tab = open_tab("/")
  go_by_feel(tab)
  for _ in 0..8 {
    tab.click("Play one at random")
    tab.click("It was Good scan")
  }

  expect not status(tab).ends_with("8 of 8.") and not status(tab).ends_with("0 of 8.")
  first = Speaker.play.calls[0].args.notes
  expect first.size == 1 and Speaker.play.calls.all(call => call.args.notes == first)
}
