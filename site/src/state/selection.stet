// What's being edited.
import ./document

var signal_id = 0

// If the chosen signal has gone, as after an Undo, this is the first.
pub live signal = document.current.find(@signal_id) else document.current.signals[0]

pub fn choose_signal(id: Int) { @signal_id = id }
