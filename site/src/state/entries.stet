// Leaving a field enters what was typed, and that can move the page about, as when a new name
// widens a tab. If a press did that, its button could slip from under the pointer before the
// release. So the field keeps the focus until the click.
import browser

// The button that an event is on, if a field has the focus meanwhile.
fn button_beside_entry(event: Event) -> Element? {
  if document.query_selector("#editor input:focus") is none { return none }
  try (try event.target?.as<Element>()).closest("button")
}

fn end_entry(click: Event) {
  button = button_beside_entry(click) else return
  button.focus(focus_visible: false, prevent_scroll: true)
}

pub fn wait_for_clicks() {
  document.on_mousedown(event => {
    if button_beside_entry(event) is not none { event.prevent_default() }
  })

  // This comes before the button's own handler, which has to see the entry.
  document.on_click(event => end_entry(event), capture: true)
}
