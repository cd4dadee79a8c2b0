// What's being edited, and the changes that can be made to it.
import ../rules/pulse { Pulse }
import ../rules/signal { Signal, SignalMisfit }
import ./document

var signal_id = 0
var picked_index: Int? = none

// If the chosen signal has gone, as after an Undo, this is the first.
pub live chosen = document.current.find(@signal_id) else document.current.signals[0]

pub live pulse_index: Int? = match @picked_index {
  some(index) if @chosen.id == @signal_id and index < @chosen.pulses.size => index
  else => none
}

pub live chosen_pulse = @pulse_index.map(index => @chosen.pulses[index])

pub fn choose_signal(id: Int) {
  @signal_id = id
  @picked_index = none
}

pub fn choose_pulse(index: Int?) {
  @signal_id = @chosen.id
  @picked_index = index
}

pub fn change_signal(make: fn(edit Signal) fails SignalMisfit) -> ignorable Bool {
  var changed = copy @chosen
  document.change(profile => {
    make(edit changed)
    profile.update_signal(changed)
  })
}

pub fn add_signal(model: Signal) {
  var id = 0
  if document.change(profile => id = profile.add_signal(model)) { choose_signal(id) }
}

pub fn delete_signal() {
  id = @chosen.id
  document.change(profile => profile.remove_signal(id))
}

pub fn add_pulse(added: Pulse) {
  if change_signal(it => it.add_pulse(added)) { choose_pulse(@chosen.pulses.size - 1) }
}

pub fn replace_pulse(changed: Pulse) {
  index = @pulse_index else return
  change_signal(it => it.replace_pulse(index, changed))
}

pub fn delete_pulse() {
  index = @pulse_index else return
  change_signal(it => it.remove_pulse(index))
  choose_pulse(none)
}
