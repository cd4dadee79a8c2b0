// The pace slider. The whole page shows the pace that she's trying, but it's kept only by a key, a
// tap or a finished drag. A touch that's cancelled, as when it scrolls the page, leaves the pace as
// it was. So a scroll can't change the verdicts, and once she lets go, what's shown is what's kept.
import ../rules/burst { Gap }
import ../rules/profile { Profile }
import ./document
import ./dragging

// This is no part of the document's draft, or another finger's drag would save it, though its own
// touch might yet be cancelled.
var tried: Gap? = none

var is_touched = false

// This is the slider's key, so that a cancelled touch gets a new one. The browser's old slider may
// go on following the finger as the page scrolls, or else ignore the next tap.
pub var cancellations = 0

pub fn as_tried(take shown: Profile) -> Profile {
  if @tried is some(gap) { shown.gap = gap }
  shown
}

pub fn press(event: PointerEvent) { @is_touched = event.touch }

pub fn slide_to(ms: Int) {
  if Gap.of(ms) is some(gap) { @tried = gap }
}

// The browser's change event is what keeps a key's pace. It can't stand for a release, since it
// also comes if the focus leaves mid-touch, and not if the thumb ends where it began.
pub fn keep_unless_touched() {
  if not @is_touched { keep() }
}

pub fn release() {
  @is_touched = false
  keep()
}

pub fn cancel() {
  @is_touched = false
  @cancellations += 1
  discard()
}

pub fn discard() { @tried = none }

fn keep() {
  // Otherwise the change would discard another finger's drag.
  dragging.settle()
  gap = @tried.take() else return
  document.change(profile => profile.gap = gap)
}
