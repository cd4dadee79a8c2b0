// What's being edited, and the changes that can be made to it.
import ../rules/signal { Misfit, Signal }
import ./document

var signal_id = 0

// If the chosen signal has gone, as after an Undo, this is the first.
pub live chosen = document.current.find(@signal_id) else document.current.signals[0]

pub fn choose_signal(id: Int) { @signal_id = id }

pub fn change_signal(make: fn(edit Signal) fails Misfit) -> ignorable Bool {
  var changed = copy @chosen
  document.change(profile => {
    make(edit changed)
    profile.update_signal(changed)
  })
}

pub fn add_signal(model: Signal) {
  var id = 0
  if document.change(profile => id = profile.add_signal(model)) { choose_signal(id) }
}

pub fn delete_signal() {
  id = @chosen.id
  document.change(profile => profile.remove_signal(id))
}
