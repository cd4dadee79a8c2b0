// A log's results wait while a key is held. A large log can't be replayed in the time of a frame,
// so replaying it at each repeat would freeze the page. The log goes by `signals` and `muted`,
// which stay as they were before the key, while the rest of the page keeps up.
import ../rules/muting { Muting }
import ../rules/signal { Signal }
import ./document
import ./worker

data Snapshot { signals: List<Signal>, muted: Muting }

var before_key: Snapshot? = none

// These are the saved signals, without a drag's draft, so the log waits for a drag too.
pub live signals = @before_key?.signals else document.saved.signals
pub live muted = @before_key?.muted else worker.muted

// Any key that repeats may be repeating an edit.
pub fn press(event: KeyEvent) {
  if event.repeat { hold() }
}

// A key that's usually held, as an arrow on a pulse is, calls this from its first press. The time
// outlasts the usual pause before a key repeats. It has to end by itself, since a key that's let go
// in another window is never reported.
pub fn hold() { hold_for(600ms) }

// The next of several quick presses comes within this time.
pub fn release() {
  if hold_for.running { hold_for(150ms) }
}

action hold_for(time: Duration) {
  restart if running

  @before_key = Snapshot { signals: @signals, muted: @muted }
  await sleep(time)
  @before_key = none
}
