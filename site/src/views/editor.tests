import test_tabs { open_tab, role }
import ./steps { choose, enter, signal_names }

with test_tabs

test "a new signal's name, priority and length outlast a reload" {
  tab = open_tab("/")
  tab.click("Add a signal")
  enter(tab, "Name", " Wrong bin ")
  tab.type("Priority", "Critical")
  enter(tab, "Length", "750")
  tab.reload()
  choose(tab, "Wrong bin")
  expect tab.value("Priority") == "critical" and tab.value("Length") == "750"
}

test "an entry that breaks a rule is explained, and put back" {
  tab = open_tab("/")
  (field, typed, reason) = each(
    ("Name", "Wrong item", "Another signal has that name."),
    ("Name", "  ", "A name needs 1 to 24 characters."),
    ("Length", "149", "A signal can't end before its last pulse does."),
    ("Length", "3001", "A signal lasts from 1 to 3000 ms."),
  )
  enter(tab, field, typed)
  expect tab.is_visible(reason) and tab.is_disabled("Undo")
  expect tab.value("Name") == "Good scan" and tab.value("Length") == "150"
}

test "duplicating and deleting can be undone and redone" {
  tab = open_tab("/")
  tab.click("Duplicate signal")
  expect tab.value("Name") == "Good scan 2"
  choose(tab, "Low battery")
  tab.click("Delete signal")
  expect signal_names(tab)[4..] == ["Good scan 2"]
  tab.click("Undo")
  tab.click("Undo")
  expect signal_names(tab)[4..] == ["Low battery"]
  tab.click("Redo")
  expect signal_names(tab)[4..] == ["Low battery", "Good scan 2"]
}

test "two tabs keep each other's changes, and neither can undo the other's" {
  (one, two) = (open_tab("/"), open_tab("/"))
  enter(one, "Name", "Picked")
  enter(two, "Length", "900")
  expect one.value("Length") == "900" and two.value("Name") == "Picked"
  expect one.is_disabled("Undo") and two.is_enabled("Undo")
}

test "a damaged save is announced" {
  tab = open_tab("/")
  tab.store(each(:unsent, :local), "profile", `{"signals":[]}`)
  tab.reload()
  expect tab.has_text(role(:alert), "couldn't be read") and signal_names(tab).size == 5
}

test "a name that looks like another's is turned down" {
  tab = open_tab("/")
  enter(tab, "Name", "Wrong  item")
  expect tab.is_visible("Another signal has that name.") and tab.value("Name") == "Good scan"
}
