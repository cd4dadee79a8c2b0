// A profile is the document that's edited: a scanner's signals, and a burst to try them against.
import json { Json }
import ./burst { Gap }
import ./signal { Name, Signal, max_name_length }

pub const max_signals = 12
pub const max_scans = 16

pub data Scan { key id: Int, signal_id: Int }

pub type Profile {
  pub readonly signals: List<Signal>,
  pub readonly scans: List<Scan>,
  pub gap: Gap,
}
  claim 1 <= @signals.size <= max_signals and @scans.size <= max_scans
  // allow(slow-guard): both lists are short.
  claim every later in 0..@signals.size {
    every earlier in 0..later { are_distinct(@signals[earlier], @signals[later]) }
  }
  // allow(slow-guard): both lists are short.
  claim every later in 0..@scans.size {
    every earlier in 0..later { @scans[earlier].id != @scans[later].id }
  }
  // allow(slow-guard): both lists are short.
  claim every scan in @scans {
    any signal in @signals { signal.id == scan.signal_id }
  }

pub Profile is Json

// Why a change to a profile was turned down.
pub table Refusal  | reason: Str {
  too_many_signals | "A profile can have up to 12 signals."
  too_many_scans   | "A burst can have up to 16 scans."
  name_taken       | "Another signal has that name."
  last_signal      | "A profile needs at least one signal."
  no_such_signal   | "That signal has been deleted."
}

// The exported tables know a signal only by its name, so no two may share one.
fn are_distinct(a: Signal, b: Signal) -> Bool { a.id != b.id and a.name != b.name }

fn unused_id(used: [Int]) -> Int {
  claim not used.has(result)

  var id = 1
  while used.has(id) { id += 1 }
  id
}

pub fn Profile.new(first: Signal, gap: Gap) -> Profile {
  Profile { signals: [first], scans: [], gap }
}

pub fn Profile.find(self, id: Int) -> read Signal? {
  @signals.first_where(signal => signal.id == id)
}

// The signal that each scan calls for.
pub fn Profile.scanned(self) -> List<Signal> {
  @scans.map(scan => @find(scan.signal_id) else panic("every scan has a signal"))
}

// `wanted` if that's free, and otherwise as much of it as fits before a number.
fn Profile.unused_name(self, wanted: Name) -> Name {
  var stem = ""
  for letter in wanted.chars {
    if stem.char_count() < max_name_length - " 12".size { stem.push_char(letter) }
  }

  var name = wanted, number = 2
  while @signals.any(signal => signal.name == name) {
    name = "{stem} {number}"
    number += 1
  }

  name
}

// Adds a copy of `model` that has an id and a name of its own, and returns the id.
pub fn Profile.add_signal(edit self, model: Signal) -> Int {
  if @signals.size == max_signals { fail Refusal.too_many_signals }
  var added = model
  added.id = unused_id(@signals.map(signal => signal.id))
  added.name = @unused_name(model.name)
  @signals.push(added)
  added.id
}

// Puts `changed` in place of the signal that has its id.
pub fn Profile.update_signal(edit self, changed: Signal) {
  index = @signals.find_where(signal => signal.id == changed.id) else fail Refusal.no_such_signal
  for at, other in @signals {
    if at != index and other.name == changed.name { fail Refusal.name_taken }
  }

  @signals[index] = changed
}

// The scans that call for the signal go with it.
pub fn Profile.remove_signal(edit self, id: Int) {
  index = @signals.find_where(signal => signal.id == id) else fail Refusal.no_such_signal
  if @signals.size == 1 { fail Refusal.last_signal }
  _ = @signals.remove(index)
  @scans.retain(scan => scan.signal_id != id)
}

pub fn Profile.add_scan(edit self, signal_id: Int) {
  if @find(signal_id) is none { fail Refusal.no_such_signal }
  if @scans.size == max_scans { fail Refusal.too_many_scans }
  @scans.push(Scan { id: unused_id(@scans.map(scan => scan.id)), signal_id })
}

pub fn Profile.remove_scan(edit self, id: Int) { @scans.retain(scan => scan.id != id) }

// Puts a scan just before another, or at the end if that's none.
pub fn Profile.move_scan(edit self, id: Int, before: Int?) {
  from = @scans.find_where(scan => scan.id == id) else return
  moved = @scans.remove(from)
  to = @scans.find_where(scan => scan.id == before) else @scans.size
  @scans.insert(to, moved)
}
