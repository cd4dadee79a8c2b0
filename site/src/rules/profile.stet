// A profile is the document that's edited: a scanner's signals, and a burst to try them against.
import json { Json }
import ./burst { Gap }
import ./naming { read_alike }
import ./signal { Name, Signal, max_name_length }

pub const max_signals = 12
pub const max_scans = 16

pub data Scan { key id: Int, signal_id: Int }

pub type Profile {
  pub readonly signals: List<Signal>,
  pub readonly scans: List<Scan>,
  pub gap: Gap,
}
  claim 1 <= @signals.size <= max_signals and @scans.size <= max_scans
  // allow(slow-guard): both lists are short.
  claim every later in 0..@signals.size {
    every earlier in 0..later { are_distinct(@signals[earlier], @signals[later]) }
  }
  // allow(slow-guard): both lists are short.
  claim every later in 0..@scans.size {
    every earlier in 0..later { @scans[earlier].id != @scans[later].id }
  }
  // allow(slow-guard): both lists are short.
  claim every scan in @scans {
    any signal in @signals { signal.id == scan.signal_id }
  }

pub Profile is Json

// Why a change to a profile was turned down.
pub table ProfileMisfit | reason: Str {
  too_many_signals      | "A profile can have up to 12 signals."
  too_many_scans        | "A burst can have up to 16 scans."
  name_taken            | "Another signal has that name."
  last_signal           | "A profile needs at least one signal."
  no_such_signal        | "That signal has been deleted."
}

// The exported tables know a signal only by its name, so no two may share one.
fn are_distinct(a: Signal, b: Signal) -> Bool { a.id != b.id and a.name != b.name }

fn unused_id(used: [Int]) -> Int {
  claim not used.has(result)

  var id = 1
  while used.has(id) { id += 1 }
  id
}

pub fn Profile.new(first: Signal, gap: Gap) -> Profile {
  Profile { signals: [first], scans: [], gap }
}

spec fn Profile.has_signal(self, id: Int) -> Bool {
  any signal in @signals { signal.id == id }
}

pub fn Profile.find(self, id: Int) -> read Signal? {
  claim (result is none) == (every signal in @signals { signal.id != id })
  claim every signal in @signals {
    if signal.id == id { result == signal }
  }

  @signals.first_where(signal => signal.id == id)
}

// The signal that each scan calls for.
pub fn Profile.scanned(self) -> List<Signal> {
  claim never panics
  claim result.size == @scans.size
  claim every i, scan in @scans { result[i].id == scan.signal_id and @signals.has(result[i]) }

  @scans.map(scan => @find(scan.signal_id) else panic("every scan has a signal"))
}

// `wanted` if that's free, and otherwise as much of it as fits before a number.
fn Profile.unused_name(self, wanted: Name) -> Name {
  claim every signal in @signals { not read_alike(signal.name, result) }
  claim result == wanted or (any signal in @signals { read_alike(signal.name, wanted) })

  var stem = ""
  for letter in wanted.chars {
    if stem.char_count() < max_name_length - " 12".size { stem.push_char(letter) }
  }

  var name = wanted, number = 2
  while @signals.any(signal => read_alike(signal.name, name)) {
    name = "{stem} {number}"
    number += 1
  }

  name
}

spec fn plays_alike(a: Signal, b: Signal) -> Bool {
  a.priority == b.priority and a.length == b.length and a.pulses == b.pulses
}

// Adds a copy of `model` that has an id and a name of its own, and returns the id.
pub fn Profile.add_signal(edit self, model: Signal) -> Int {
  claim succeeds == (old @signals.size < max_signals)
  claim if fails { identical(self, old self) }
  claim if succeeds {
    @signals.last() is some(last)
      and @signals == old @signals + [last]
      and last.id == result
      and plays_alike(last, model)
      and (every other in old @signals { not read_alike(other.name, last.name) })
      and (last.name == model.name
        or (any other in old @signals { read_alike(other.name, model.name) }))
  }

  claim @scans == old @scans and @gap == old @gap

  if @signals.size == max_signals { fail ProfileMisfit.too_many_signals }
  var added = model
  added.id = unused_id(@signals.map(signal => signal.id))
  added.name = @unused_name(model.name)
  @signals.push(added)
  added.id
}

// Puts `changed` in place of the signal that has its id.
pub fn Profile.update_signal(edit self, changed: Signal) {
  spec is_name_free = every other in old @signals {
    other.id == changed.id or not read_alike(other.name, changed.name)
  }

  // A file may have two names that read alike, and their signals can still be edited.
  spec keeps_name = any own in old @signals { own.id == changed.id and own.name == changed.name }
  claim succeeds == (old @has_signal(changed.id) and (keeps_name or is_name_free))
  claim if fails { identical(self, old self) }
  claim if succeeds {
    @signals == (old @signals).map(signal => if signal.id == changed.id { changed } else { signal })
  }

  claim @scans == old @scans and @gap == old @gap

  index =
    @signals.find_where(signal => signal.id == changed.id) else fail ProfileMisfit.no_such_signal
  if changed.name != @signals[index].name {
    for at, other in @signals {
      if at != index and read_alike(other.name, changed.name) { fail ProfileMisfit.name_taken }
    }
  }

  @signals[index] = changed
}

// The scans that call for the signal go with it.
pub fn Profile.remove_signal(edit self, id: Int) {
  claim succeeds == (old @has_signal(id) and old @signals.size > 1)
  claim if fails { identical(self, old self) }
  claim if succeeds { @signals == (old @signals).filter(signal => signal.id != id) }
  claim if succeeds { @scans == (old @scans).filter(scan => scan.signal_id != id) }
  claim @gap == old @gap

  index = @signals.find_where(signal => signal.id == id) else fail ProfileMisfit.no_such_signal
  if @signals.size == 1 { fail ProfileMisfit.last_signal }
  _ = @signals.remove(index)
  @scans.retain(scan => scan.signal_id != id)
}

pub fn Profile.add_scan(edit self, signal_id: Int) {
  claim succeeds == (old @has_signal(signal_id) and old @scans.size < max_scans)
  claim if fails { identical(self, old self) }
  claim if succeeds {
    @scans.last() is some(last) and @scans == old @scans + [last] and last.signal_id == signal_id
  }

  claim @signals == old @signals and @gap == old @gap

  if @find(signal_id) is none { fail ProfileMisfit.no_such_signal }
  if @scans.size == max_scans { fail ProfileMisfit.too_many_scans }
  @scans.push(Scan { id: unused_id(@scans.map(scan => scan.id)), signal_id })
}

pub fn Profile.remove_scan(edit self, id: Int) {
  claim @scans == (old @scans).filter(scan => scan.id != id)
  claim @signals == old @signals and @gap == old @gap

  @scans.retain(scan => scan.id != id)
}

// Puts a scan just before another, or at the end if that's none.
pub fn Profile.move_scan(edit self, id: Int, before: Int?) {
  claim is_permutation(@scans, old @scans)
  claim @scans.filter(scan => scan.id != id) == (old @scans).filter(scan => scan.id != id)
  spec has_place = any scan in old @scans { scan.id == before and scan.id != id }
  claim every at, scan in @scans {
    if scan.id == id {
      @scans.get(at + 1)?.id == if has_place { before } else { none }
    }
  }

  claim @signals == old @signals and @gap == old @gap

  from = @scans.find_where(scan => scan.id == id) else return
  moved = @scans.remove(from)
  prove @scans == (old @scans).filter(scan => scan.id != id)
  to = @scans.find_where(scan => scan.id == before) else @scans.size
  @scans.insert(to, moved)
  prove @scans.filter(scan => scan.id != id) == @scans.without(to)
}
