import test_tabs { BrowserTab, css, open_tab, wait }
import ../speaker { Speaker }
import ./steps { QuietSpeaker, handset_output }

with test_tabs, Speaker = QuietSpeaker {}

fn status(tab: BrowserTab) -> Text { tab.texts(css(".blind-test p"))[0] }

fn watch(tab: BrowserTab, button: Str) -> Text {
  tab.click(button)
  wait(50ms)
  expect tab.texts(css(".screen")) == ["?"] and tab.count(css(".playhead")) == 0
  if handset_output(tab).contains("high beep") { "Good scan" } else { "Wrong item" }
}

test "both signals come up, and each guess is scored against what was played" {
  tab = open_tab("/")
  tab.click("Good scan / Wrong item")
  var right = 0
  for round in 1..=8 {
    played = watch(tab, "Play one at random")
    expect watch(tab, "Play it again") == played
    tab.click("It was Good scan")
    if played == "Good scan" { right += 1 }
    mark = if played == "Good scan" { "Right" } else { "No" }
    expect status(tab) == "{mark}, it was “{played}”. You have {right} of {round}."
  }

  expect 0 < right < 8
}

test "a change of conditions drops the score and the open question" {
  tab = open_tab("/")
  tab.click("Good scan / Wrong item")
  for button in ["Play one at random", "It was Good scan", "Play one at random", "Gloves"] {
    tab.click(button)
  }

  expect status(tab) == "Can you tell them apart yourself?"
}
