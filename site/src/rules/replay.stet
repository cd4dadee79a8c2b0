// How each device answers the scans in a log. The rules are the burst's, but the scans may be any
// distance apart, and a signal that's replaced in the millisecond that it starts never plays.
import ./log_names { Meaning }
import ./scan_log { LogScan, ScanLog }
import ./signal { Signal }

// The time from a signal's start until the next starts on its device. The last has no limit.
pub type Window = Int?

pub type Fate = played(window: Window) | dropped(instead: Size)

// A scan that has a signal, and what became of that.
pub data Turn { scan: LogScan, signal: Size, fate: Fate }

pub type Replay {
  pub readonly signals: List<Signal>,
  // Those of each device are together, and in order of time.
  pub readonly turns: List<Turn>,
  // How many scans are assigned to "No signal", and how many to nothing yet.
  pub readonly silent: Size,
  pub readonly unassigned: Size,
}
  claim every turn in @turns { turn.signal < @signals.size }

pub spec fn is_in_window(time: Int, window: Window) -> Bool {
  time >= 0 and (window is not some(limit) or time < limit)
}

// Whether `other` started to play on the same device, within `window` of the scan.
spec fn starts_within(other: Turn, scan: LogScan, window: Window) -> Bool {
  other.fate is :played(_)
    and other.scan.device == scan.device
    and is_in_window(other.scan.time - scan.time, window)
}

// Nothing else starts on a device during a window.
spec fn windows_are_free(turns: [Turn]) -> Bool {
  every i, turn in turns {
    every j, other in turns {
      if i != j and turn.fate is :played(window) { not starts_within(other, turn.scan, window) }
    }
  }
}

// A window ends only where another signal starts. If that cuts its signal off, the other has the
// same or a higher priority.
spec fn cuts_are_fair(turns: [Turn], signals: [Signal]) -> Bool {
  every turn in turns {
    if turn.fate is :played(some(window)) {
      window > 0 and (any next in turns { takes_over(next, turn, window, signals) })
    }
  }
}

spec fn takes_over(next: Turn, turn: Turn, window: Int, signals: [Signal]) -> Bool {
  next.fate is :played(_)
    and next.scan.device == turn.scan.device
    and next.scan.time == turn.scan.time + window
    and (window >= signals[turn.signal].length
      or signals[next.signal].priority.rank >= signals[turn.signal].priority.rank)
}

// A scan is dropped only for the signal that plays in that millisecond, which has a higher
// priority, or else the same one and the same time, and comes later in the file.
spec fn drops_are_fair(turns: [Turn], signals: [Signal]) -> Bool {
  every turn in turns {
    if turn.fate is :dropped(instead) {
      any holder in turns {
        holder.signal == instead and holds_off(holder, turn, signals)
      }
    }
  }
}

spec fn holds_off(holder: Turn, turn: Turn, signals: [Signal]) -> Bool {
  elapsed = turn.scan.time - holder.scan.time
  lead = signals[holder.signal].priority.rank - signals[turn.signal].priority.rank
  holder.fate is :played(window)
    and holder.scan.device == turn.scan.device
    and is_in_window(elapsed, window)
    and elapsed < signals[holder.signal].length
    and (lead > 0 or (lead == 0 and elapsed == 0 and holder.scan.row >= turn.scan.row))
}

spec fn may_precede(a: Turn, b: Turn, signals: [Signal]) -> Bool {
  lead = signals[a.signal].priority.rank - signals[b.signal].priority.rank
  a.scan.device != b.scan.device
    or a.scan.time < b.scan.time
    or (a.scan.time == b.scan.time and (lead > 0 or (lead == 0 and a.scan.row >= b.scan.row)))
}

spec fn are_in_playing_order(turns: [Turn], signals: [Signal]) -> Bool {
  every later in 0..turns.size {
    every earlier in 0..later {
      may_precede(turns[earlier], turns[later], signals)
        and turns[earlier].scan.device <= turns[later].scan.device
    }
  }
}

// The scan whose signal would be left playing comes first in its millisecond, so that the others
// can be dropped for it as they come.
fn in_playing_order(take turns: List<Turn>, signals: [Signal]) -> List<Turn> {
  proved require every turn in turns { turn.signal < signals.size }
  claim is_permutation(result, old turns) and are_in_playing_order(result, signals)

  turns.sort_by(
    turn => (
      turn.scan.device[..],
      turn.scan.time,
      -signals[turn.signal].priority.rank,
      -turn.scan.row,
    )
  )
  turns
}

spec fn are_same_scans(after: [Turn], before: [Turn]) -> Bool {
  after.size == before.size
    and (every i in 0..after.size {
      after[i].scan == before[i].scan and after[i].signal == before[i].signal
    })
}

// Of the turns before `end`, each that plays on a device has a window that's over by the next.
spec fn take_turns(turns: [Turn], end: Int) -> Bool {
  every later in 0..min(end, turns.size) {
    every earlier in 0..later {
      (a, b) = (turns[earlier], turns[later])
      if a.fate is :played(window) and b.fate is :played(_) and a.scan.device == b.scan.device {
        window is some(ms) and 0 < ms <= b.scan.time - a.scan.time
      }
    }
  }
}

// Whether the turn at `cause` is why the one at `at` was dropped, or why its window ended.
spec fn explains(turns: [Turn], cause: Int, at: Int, signals: [Signal]) -> Bool {
  match turns[at].fate {
    :dropped(instead) =>
      turns[cause].signal == instead and holds_off(turns[cause], turns[at], signals)
    :played(some(window)) => window > 0 and takes_over(turns[cause], turns[at], window, signals)
    :played(none) => true
  }
}

fn settle_fates(take turns: List<Turn>, signals: [Signal]) -> List<Turn> {
  proved require every turn in turns { turn.signal < signals.size and turn.fate == :played(none) }
  proved require are_in_playing_order(turns, signals)
  claim are_same_scans(result, old turns)
  claim windows_are_free(result)
  claim cuts_are_fair(result, signals)
  claim drops_are_fair(result, signals)

  if turns.is_empty() { return turns }

  // The last turn that wasn't dropped.
  var latest = 0

  // For each turn, the one that explains its fate so far.
  spec var causes = range_list(0, turns.size)
  for index in 1..turns.size {
    invariant 0 <= latest < index and are_same_scans(turns, old turns)
    invariant every i in index..turns.size { turns[i].fate == :played(none) }
    invariant turns[latest].fate == :played(none)
    invariant every i in latest + 1..index { turns[i].fate is :dropped(_) and causes[i] == latest }
    invariant take_turns(turns, index)
    invariant causes.size == turns.size
    invariant every i in 0..index { 0 <= causes[i] <= latest }
    invariant every i in index..turns.size { causes[i] == i }
    invariant every i in 0..index { explains(turns, causes[i], i, signals) }

    if turns[index].scan.device == turns[latest].scan.device {
      elapsed = turns[index].scan.time - turns[latest].scan.time
      playing = signals[turns[latest].signal]
      outranks = playing.priority.rank > signals[turns[index].signal].priority.rank
      if elapsed == 0 or (outranks and elapsed < playing.length) {
        turns[index].fate = :dropped(turns[latest].signal)
        spec causes[index] = latest
        continue
      }

      turns[latest].fate = :played(elapsed)
      spec causes[latest] = index
    }

    latest = index
  }

  turns
}

// `meanings` has one for each of the log's names.
pub fn replay(log: ScanLog, meanings: [Meaning], signals: [Signal]) -> Replay {
  require meanings.size == log.names.size
  require every meaning in meanings { meaning.signal() is not some(place) or place < signals.size }
  claim result.signals == signals
  claim windows_are_free(result.turns)
  claim cuts_are_fair(result.turns, signals)
  claim drops_are_fair(result.turns, signals)

  // The harm to rule out: while a signal still has the device, one of a lower priority starts.
  claim every turn in result.turns {
    every other in result.turns {
      if turn.fate is :played(some(window))
          and window < signals[turn.signal].length
          and starts_within(other, turn.scan, window + 1) {
        signals[other.signal].priority.rank >= signals[turn.signal].priority.rank
      }
    }
  }

  // Each scan has one turn, with its own signal, or else is counted as silent or as unassigned.
  claim is_permutation(
    result.turns.map(turn => turn.scan),
    log.scans.filter(scan => meanings[scan.name].signal() is not none),
  )
  claim every turn in result.turns { meanings[turn.scan.name].signal() == turn.signal }
  claim result.silent == log.scans.count(scan => meanings[scan.name] == :no_signal)
  claim result.unassigned == log.scans.count(scan => meanings[scan.name] == :unassigned)
  claim result.turns.size + result.silent + result.unassigned == log.scans.size

  var turns = List<Turn>(), silent: Size = 0, unassigned: Size = 0
  for scan in log.scans {
    match meanings[scan.name] {
      :named(signal) | :assigned(signal) => turns.push(Turn { scan, signal, fate: :played(none) })
      :no_signal => silent += 1
      :unassigned => unassigned += 1
    }
  }

  spec called = turns.map(turn => turn.scan)
  prove called == log.scans.filter(scan => meanings[scan.name].signal() is not none)
  ordered = in_playing_order(turns, signals)
  spec sorted = ordered.map(turn => turn.scan)
  prove is_permutation(sorted, called)
  settled = settle_fates(ordered, signals)
  prove settled.map(turn => turn.scan) == sorted
  Replay { signals, turns: settled, silent, unassigned }
}
