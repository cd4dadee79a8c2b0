// The profile that's open. Each change to it is saved in the browser, and can be undone.
import storage
import extra/undo { History }
import widgets/toasts
import ../rules/profile { Profile, Refusal }
import ../rules/sample { sample_profile }
import ../rules/signal { Misfit }

var history = History<Profile>.new()

// Undo mustn't erase what another tab has done.
live slot = storage.slot("profile", sample_profile, on.outside_change: @history.clear())

pub live current = @slot.value
pub live is_unreadable = @slot.is_unreadable
pub live can_undo = @history.can_undo()
pub live can_redo = @history.can_redo()

// Makes a change as one step. If the rules turn it down, this says why and returns false.
pub fn change(make: fn(edit Profile) fails Refusal | Misfit) -> ignorable Bool {
  var changed = copy @slot.value
  make(edit changed) catch problem {
    reason = match problem {
      Refusal(refusal) => refusal.reason
      Misfit(misfit) => misfit.reason
    }

    toasts.show(reason, kind: :warning)
    return false
  }

  if changed != @slot.value {
    @history.record(@slot.value)
    @slot.set(changed)
  }

  true
}

pub fn step_back() {
  var earlier = copy @slot.value
  if @history.undo(edit earlier) { @slot.set(earlier) }
}

pub fn step_forward() {
  var later = copy @slot.value
  if @history.redo(edit later) { @slot.set(later) }
}
