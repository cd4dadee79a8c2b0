// Steps that many page tests take.
import test_tabs { BrowserTab, css }

pub fn choose(tab: BrowserTab, signal: Str) { tab.click(css("#editor [role=tab]", text: signal)) }

pub fn enter(tab: BrowserTab, field: Str, text: Str) {
  tab.type(field, text)
  tab.press("enter")
}

pub fn signal_names(tab: BrowserTab) -> List<Text> { tab.texts(css("#editor [role=tab]")) }

// What the drawn handset is doing, as in "green light, high beep".
pub fn handset_output(tab: BrowserTab) -> Text {
  label = tab.name_of(css(".handset"))
  label.strip_prefix("Handset: ") else panic("the handset is labeled")
}

pub fn set_gap(tab: BrowserTab, ms: Int) { tab.type("Time between scans", "{ms}") }
