import test_tabs { css, open_tab }
import ./views/steps { choose, enter, headline_color }

with test_tabs

test "README.md's example goes from a red headline to a download" {
  tab = open_tab("/")
  headline = css(".headline p")
  expect tab.texts(headline) == ["By feel alone, “Good scan” and “Wrong item” could be confused."]
  expect headline_color(tab) == "red"
  tab.click("See why")
  expect tab.has_text(
    css("#comparison"),
    "They match for 220 ms, and the next scan can come at 200 ms.",
  )

  choose(tab, "Wrong item")
  tab.click("strong buzz, 0 to 100 ms")
  tab.click(css("button", text: "soft"))
  expect tab.texts(headline)
    == ["By feel alone, “Good scan” and “Order complete” are a close call."]
  expect headline_color(tab) == "amber"

  choose(tab, "Order complete")
  tab.click("strong buzz, 170 to 450 ms")
  enter(tab, "Starts at", "150")
  expect tab.texts(headline) == ["Every pair differs within 200 ms, by any one sense."]
  expect headline_color(tab) == "green"

  for button in ["Export", "Download CSV"] { tab.click(button) }
  file = tab.downloads()[0]
  text = file.text()
  lines = text.lines()
  expect file.name == "pulse-tables.csv"
  expect lines[0] == "signal,priority,length_ms,track,state,cue,start_ms,duration_ms"
  expect lines.filter(line => line.starts_with("Wrong item,high,400,vibration")) == [
    "Wrong item,high,400,vibration,on,soft,0,100",
    "Wrong item,high,400,vibration,off,,100,120",
    "Wrong item,high,400,vibration,on,strong,220,180",
  ]
}

test "every tooltip is on something that can have the focus" {
  tab = open_tab("/")
  tab.focus("high beep, 0 to 80 ms")
  expect tab.count(css("[data-tip]")) > 0
  expect tab.texts(css("[data-tip]:not(button, input, select, a)")) == []
}

test "random use doesn't break the page" {
  set_time_limit(120s)
  open_tab("/").run_random_steps(60)
}
