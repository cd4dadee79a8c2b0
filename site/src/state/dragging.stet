// The pointer's drag on a lane, from its press to its release.
import ../rules/gesture { Grip }
import ../rules/pulse { Track }
import ../rules/signal { Signal }
import ./document
import ./entries
import ./selection

pub type Aim = reshape(index: Int, grip: Grip) | draw(track: Track, from: Int)

data Drag { aim: Aim, original: Signal, pointer: Int, from_x: F64 }

var drag: Drag? = none

pub live is_under_way = @drag is not none

pub action begin(aim: Aim, event: PointerEvent) {
  queue if running

  if event.button != 0 { return }
  if event.touch or event.pen { await entries.end_for_finger() }

  // There's only one draft, and another finger may have it.
  document.keep_draft()
  document.begin_draft()
  @drag = Drag { aim, original: selection.chosen, pointer: event.id, from_x: event.client_x }
  selection.choose_pulse(if aim is :reshape(index, _) { index } else { none })
}

pub fn follow(event: PointerEvent, ms_per_pixel: F64) {
  held = @drag else return
  if held.pointer != event.id { return }
  by_ms = ((event.client_x - held.from_x) * ms_per_pixel).round().to_int() else return
  document.revise_draft(profile => profile.update_signal(held.outcome(by_ms)))

  // A pulse that's being drawn is chosen as soon as it appears.
  count = held.original.pulses.size
  if selection.chosen.pulses.size > count { selection.choose_pulse(count) }
}

fn Drag.outcome(self, by_ms: Int) -> Signal {
  var changed = @original
  match @aim {
    :reshape(index, grip) => {
      changed.replace_pulse(index, gesture.dragged(@original, @original.pulses[index], grip, by_ms))
    }
    :draw(track, from) => {
      if gesture.drawn(@original, track, from, from + by_ms) is some(added) {
        changed.add_pulse(added)
      }
    }
  }

  changed
}

pub fn finish(event: PointerEvent) {
  if @drag?.pointer == event.id { settle() }
}

// Ends any drag where it has got to.
pub fn settle() {
  if @drag.take() is not none { document.keep_draft() }
}

pub fn cancel() {
  if @drag.take() is not none { document.discard_draft() }
}
