// Which signals a burst could drop, whatever order the scans come in.
import ./burst { Gap, play_burst }
import ./signal { Signal }

// A signal that can be dropped, and the longest one that can hold it off.
pub data Droppable { signal: Signal, holder: Signal }

spec fn holds_off(holder: Signal, next: Signal, gap: Gap) -> Bool {
  holder.priority.rank > next.priority.rank and holder.length > gap
}

// On a tie, this is the first in the list.
fn longest_holder(signals: [Signal], next: Signal, gap: Gap) -> Signal? {
  claim match result {
    some(holder) => holds_off(holder, next, gap)
      and (any at in 0..signals.size {
        signals[at] == holder
          and (every i, other in signals {
            if holds_off(other, next, gap) {
              other.length < holder.length or (other.length == holder.length and i >= at)
            }
          })
      })
    none => every other in signals { not holds_off(other, next, gap) }
  }

  longest = try signals.max_by(other => (other.priority.rank > next.priority.rank, other.length))
  if longest.priority.rank > next.priority.rank and longest.length > gap { longest } else { none }
}

pub fn droppable(signals: [Signal], gap: Gap) -> List<Droppable> {
  claim result.map(it => it.signal)
    == signals.filter(next => signals.any(other => holds_off(other, next, gap)))
  claim every it in result { longest_holder(signals, it.signal, gap) == it.holder }

  var found = List<Droppable>()
  for next in signals {
    if longest_holder(signals, next, gap) is some(holder) {
      found.push(Droppable { signal: next, holder })
    }
  }

  found
}

// The harm to rule out: some burst drops a signal that isn't listed.
pub proof fn every_drop_is_listed(signals: [Signal], scans: [Signal], gap: Gap) {
  require every scanned in scans { signals.has(scanned) }
  claim every play in play_burst(scans, gap) {
    if play.outcome() == :dropped {
      any listed in droppable(signals, gap) { listed.signal == play.signal }
    }
  }
}

// Nor is there a false alarm: a listed signal is dropped if it's scanned just after its holder.
pub proof fn each_listed_signal_drops(signals: [Signal], gap: Gap) {
  claim every listed in droppable(signals, gap) {
    signals.has(listed.signal)
      and signals.has(listed.holder)
      and play_burst([listed.holder, listed.signal], gap)[1].outcome() == :dropped
  }
}
