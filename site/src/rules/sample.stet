// The profile that the page starts with. Its signals are easy to tell apart by eye and ear, but by
// feel alone, "Wrong item" begins just as "Good scan" does.
import ./profile { Profile }
import ./pulse { Cue, Pulse }
import ./signal { Length, Name, Priority, Signal }

pub fn sample_profile() -> Profile {
  build() catch _ { panic("the sample keeps the rules") }
}

fn build() -> Profile {
  var made = Profile(good_scan(), 200)
  good = made.signals[0].id
  wrong = made.add_signal(wrong_item())
  again = made.add_signal(already_scanned())
  complete = made.add_signal(order_complete())
  _ = made.add_signal(low_battery())
  for id in [good, again, good, wrong, wrong, good, complete] { made.add_scan(id) }
  made
}

fn good_scan() -> Signal {
  with_pulses("Good scan", :normal, 150, [(:green, 0, 150), (:high, 0, 80), (:strong, 0, 100)])
}

fn wrong_item() -> Signal {
  with_pulses("Wrong item", :high, 400, [
    (:red, 0, 400), (:low, 0, 160), (:low, 220, 380), (:strong, 0, 100), (:strong, 220, 400),
  ])
}

fn already_scanned() -> Signal {
  with_pulses("Already scanned", :normal, 350, [
    (:amber, 0, 120), (:amber, 200, 320), (:middle, 0, 80), (:middle, 140, 220),
    (:soft, 0, 60), (:soft, 120, 180),
  ])
}

fn order_complete() -> Signal {
  with_pulses("Order complete", :normal, 500, [
    (:green, 0, 500), (:middle, 0, 80), (:high, 140, 360), (:strong, 0, 100), (:strong, 170, 450),
  ])
}

fn low_battery() -> Signal {
  with_pulses("Low battery", :low, 600, [(:amber, 0, 550), (:low, 0, 60), (:soft, 0, 550)])
}

fn with_pulses(
  name: Name,
  priority: Priority,
  length: Length,
  pulses: [(Cue, Int, Int)],
) -> Signal {
  var made = Signal(1, name, priority, length)
  for (cue, start, end) in pulses { made.add_pulse(Pulse { cue, start, end }) }
  made
}
