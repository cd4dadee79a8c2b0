// The profile that's open. Each change to it is saved in the browser, and can be undone.
import storage
import extra/undo { History }
import widgets/toasts
import ../rules/profile { Profile, ProfileMisfit }
import ../rules/sample { sample_profile }
import ../rules/signal { SignalMisfit }
import ./pace

var history = History<Profile>.new()

// What a drag that's under way would make of the profile. The whole page shows it, but it isn't
// saved until the drag ends, and any other change discards it.
var draft: Profile? = none

// The area `:unsent` is the one that outlasts a crash.
live slot =
  storage.slot("profile", sample_profile(), area: :unsent, on.outside_change: forget_own_changes())

// Where earlier releases kept the profile. It's used until the first save.
live former_slot = storage.slot("profile", sample_profile())

live uses_former = @slot.found is none and not @slot.is_unreadable

pub live saved = if @uses_former { @former_slot.value } else { @slot.value }
pub live current = pace.as_tried(@draft else @saved)
pub live is_unreadable = if @uses_former { @former_slot.is_unreadable } else { @slot.is_unreadable }
pub live can_undo = @history.can_undo()
pub live can_redo = @history.can_redo()

// Neither Undo nor a drag may erase what another tab has done.
fn forget_own_changes() {
  @history.clear()
  @draft = none
  pace.discard()
}

// A tab may not have heard of another's save yet, so this catches up. If the profile is then no
// longer `seen`, it says why nothing else is done.
pub fn was_changed_since(take seen: Profile) -> Bool {
  @slot.read_again()
  if @saved == seen { return false }
  toasts.show("Another tab had changed the profile, so that wasn't done.", kind: :warning)
  true
}

pub fn was_behind() -> Bool { was_changed_since(copy @saved) }

fn save(changed: Profile) {
  @draft = none
  @slot.set(changed)
}

// The saved profile with a change made to it. If the rules turn that down, this says why.
fn attempt(make: fn(edit Profile) fails ProfileMisfit | SignalMisfit) -> Profile? {
  var changed = copy @saved
  make(edit changed) catch problem {
    reason = match problem {
      ProfileMisfit(misfit) => misfit.reason
      SignalMisfit(misfit) => misfit.reason
    }

    toasts.show(reason, kind: :warning)
    return none
  }

  changed
}

// Makes a change as one step, or returns false if it's turned down.
pub fn change(make: fn(edit Profile) fails ProfileMisfit | SignalMisfit) -> ignorable Bool {
  @draft = none
  if was_behind() { return false }
  changed = attempt(make) else return false
  if changed != @saved {
    @history.record(@saved)
    save(changed)
  }

  true
}

pub fn begin_draft() { @draft = @saved }

// Each revision starts again from the saved profile. One that's turned down ends the draft.
pub fn revise_draft(make: fn(edit Profile) fails ProfileMisfit | SignalMisfit) {
  if @draft is not none { @draft = attempt(make) }
}

pub fn keep_draft() {
  kept = @draft.take() else return
  change(profile => profile = kept)
}

pub fn discard_draft() { @draft = none }

pub fn step_back() {
  if was_behind() { return }
  var earlier = copy @saved
  if @history.undo(edit earlier) { save(earlier) }
}

pub fn step_forward() {
  if was_behind() { return }
  var later = copy @saved
  if @history.redo(edit later) { save(later) }
}
