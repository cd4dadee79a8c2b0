// Ending an entry loses no click or tap.
//
// Leaving a field enters what was typed, and that can move the page about, as when a new name
// widens a tab. If a press did that, its target could slip from under the pointer before the
// release. Three things prevent it:
//
// - On a button, `wait_for_clicks` puts the entry off until the click.
// - A finger on a lane can't wait, since it starts a drag. So `end_for_finger` takes the entry at
//   once, and `drop_stray_click` drops a click that might now land elsewhere.
// - Any other press on a panel ends the entry at once too. So what grows or shrinks above the
//   panels goes through `held_during_press`, and waits for the release.
import browser
import ./document

// The button that an event is on, if a field has the focus meanwhile.
fn button_beside_entry(event: Event) -> Element? {
  if window.document.query_selector("#editor input:focus") is none { return none }
  try (try event.target?.as<Element>()).closest("button")
}

fn end_for_click(click: Event) {
  button = button_beside_entry(click) else return
  button.focus(focus_visible: false, prevent_scroll: true)
}

pub fn wait_for_clicks() {
  window.document.on_mousedown(event => {
    if button_beside_entry(event) is not none { event.prevent_default() }
  })

  // This comes before the button's own handler, which has to see the entry.
  window.document.on_click(event => end_for_click(event), capture: true)
}

// Whether the finger that's on a lane has ended an entry that changed the profile.
var has_ended_entry = false

// Unlike a mouse, a finger leaves the focus in a field. Its entry has to be taken before the drag
// replaces that field, or its value.
pub fn end_for_finger() {
  field = window.document.query_selector("input:focus") else return
  before = copy document.saved
  field.blur()
  await next_draw()
  @has_ended_entry = document.saved != before
}

// The entry may have moved the lanes, so a tap's click would go to whatever is there now. The tap
// has done its job by then, since a lane acts on the press.
pub fn drop_stray_click(touch_end: BasicEvent) {
  if replace(edit @has_ended_entry, false) { touch_end.prevent_default() }
}

// A select doesn't count, since its menu can swallow the release.
fn is_panel_pressed() -> Bool {
  not Window.find("main:active:not(:has(select:active))", "id").is_empty()
}

// `shown` follows `latest`, except during a press. That also keeps the lanes still under a drag.
pub helper held_during_press<T: Copy + Equal + Owned>(latest: T) {
  pub var shown = latest

  task follow_after_press {
    restart on latest

    while is_panel_pressed() { _ = await Window.next_frame() }
    @shown = latest
  }
}
