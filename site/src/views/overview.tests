import test_tabs { BrowserTab, css, open_tab }
import ../rules/helpers { by_feel, good_and_wrong, signal_of }
import ./steps {
  droppable, enter, go_by_feel, headline_color, muting_of, open_signals, open_with, set_gap,
}

with test_tabs

fn headline(tab: BrowserTab) -> Text { tab.texts(css(".headline p"))[0] }

test "the first screen warns of the pair, and See why goes to it" {
  tab = open_tab("/")
  expect headline(tab) == "By feel alone, “Good scan” and “Wrong item” could be confused."
  expect tab.texts(css(".tile.is-alarming span")) == ["Feel alone"]
  tab.click("Order complete / Low battery")
  tab.click("See why")
  expect tab.texts(css("#comparison h3, #comparison .badge"))
    == ["Good scan / Wrong item", "Cut too soon"]
  expect tab.texts(css("[role=tab]:has(.lookalike)")) == ["Good scan", "Wrong item"]
}

test "each tile mutes the senses that it doesn't name" {
  tab = open_tab("/")
  for name in tab.texts(css(".tile span"))[1..] {
    tab.click(css(".tile", showing: name))
    expect tab.texts(css(".tile[aria-pressed=true] span")) == [name]
    for (sense, gear) in [("eye", "Looking away"), ("ear", "Earplugs"), ("feel", "Gloves")] {
      expect tab.is_checked(gear) != name.lower_ascii().contains(sense)
    }
  }
}

test "the tiles follow the pace" {
  tab = open_tab("/")
  for (gap, last_tile) in [(200, "1 confusable"), (230, "1 close call"), (270, "Clear")] {
    set_gap(tab, gap)
    expect tab.texts(css(".tile strong")) == List<Text>.filled(6, "Clear") + [last_tile]
  }

  expect headline(tab) == "Every pair differs within 270 ms, by any one sense."
  tab.click("Add a signal")
  expect tab.texts(css(".tile strong"))[0] == "1 unnoticed"
}

test "the headline is about the present muting, if that has a confusable pair" {
  tab = open_tab("/")
  set_gap(tab, 100)
  expect headline(tab) == "By eye and feel, “Good scan” and “Order complete” could be confused."
  go_by_feel(tab)
  expect headline(tab).starts_with("By feel alone") and headline(tab).ends_with("2 other pairs.")
  tab.click("Gloves")
  expect headline(tab).starts_with("With every track muted")
    and headline(tab).ends_with("9 other pairs.")
}

test "a warning with no buzz turns the headline amber, and See why goes to its note" {
  tab = open_with(good_and_wrong(0))
  tab.resize(375, 700)
  expect headline(tab) == "By feel alone, “Wrong item” could go unnoticed."
  expect headline_color(tab) == "amber"
  tab.click("See why")
  expect muting_of(tab) == by_feel
  note = "“Wrong item” gives nothing on an unmuted track before the next scan."
  expect 0.0 < tab.bounding_box(css("#report .alert", text: note)).y < 600.0
}

test "the headline goes from red through amber to green as a buzz gets longer" {
  close = "By feel alone, “Good scan” and “Wrong item” are a close call."
  for (buzz_ms, color, sentence) in [
    (100, "red", "By feel alone, “Good scan” and “Wrong item” could be confused."),
    (101, "amber", close),
    (149, "amber", close),
    (150, "green", "Every pair differs within 200 ms, by any one sense."),
  ] {
    tab = open_with(good_and_wrong(buzz_ms))
    expect headline(tab) == sentence and headline_color(tab) == color
    expect tab.is_visible("See why") == (color != "green")
  }
}

test "an unnoticed signal on the last tile comes before a close call under the present muting" {
  tab = open_signals([
    ("A", signal_of([(:green, 0, 100), (:high, 0, 100), (:strong, 0, 10)])),
    ("B", signal_of([(:green, 0, 110), (:high, 0, 110)])),
  ])
  expect tab.texts(css(".tile[aria-pressed=true] strong")) == ["1 close call"]
  expect headline(tab) == "By feel alone, “B” could go unnoticed."
}

test "the close call that's named doesn't depend on how the table has been sorted" {
  tab = open_tab("/")
  set_gap(tab, 230)
  for button in ["Distinct after", "Order complete / Low battery", "See why"] { tab.click(button) }
  expect headline(tab) == "By feel alone, “Good scan” and “Wrong item” are a close call."
  expect tab.texts(css("#comparison h3, #comparison .badge"))
    == ["Good scan / Wrong item", "Close call"]
}

test "a lone signal is green until every track is muted" {
  tab = open_signals([("A", signal_of([(:green, 0, 9), (:high, 0, 9), (:soft, 0, 9)]))])
  go_by_feel(tab)
  expect headline_color(tab) == "green"
  tab.click("Gloves")
  expect headline(tab) == "With every track muted, “A” could go unnoticed."
  expect headline_color(tab) == "amber"
}

test "a warning that silence can hold off is listed, though the burst is empty" {
  tab = open_with(good_and_wrong(150))
  tab.type("Priority", "Critical")
  enter(tab, "Length", "201")
  expect droppable(tab) == ["Wrong item, held off by Good scan"]
  expect headline_color(tab) == "green"
  expect tab.texts(css(".tile strong")) == List<Text>.filled(7, "Clear")
  enter(tab, "Length", "200")
  expect tab.count(css(".droppable")) == 0
}

test "fewer of the sample's signals can be dropped as the scans slow down" {
  tab = open_tab("/")
  expect droppable(tab) == [
    "Good scan, held off by Wrong item",
    "Already scanned, held off by Wrong item",
    "Order complete, held off by Wrong item",
    "Low battery, held off by Order complete",
  ]
  for gap in [400, 500] {
    set_gap(tab, gap)
    expect droppable(tab)
      == if gap == 400 { ["Low battery, held off by Order complete"] } else { [] }
    expect headline(tab) == "Every pair differs within {gap} ms, by any one sense."
    expect tab.texts(css(".tile strong")) == List<Text>.filled(7, "Clear")
  }
}
