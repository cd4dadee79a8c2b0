import test_tabs { open_tab, wait }
import ./rules/helpers { signal_of }
import ./rules/profile { Profile }
import ./views/steps { QuietSpeaker, choose, open_with }

with test_tabs, Speaker = QuietSpeaker {}

fn written(notes: [Note]) -> List<Text> {
  notes.map(note => "{note.cue.name} {note.start}-{note.end}")
}

test "the burst's sound leaves out what's muted, cut off or dropped" {
  tab = open_tab("/")
  tab.click("Earplugs")
  tab.click("Play the burst")
  expect written(Speaker.play.calls[0].args.notes) == [
    "strong 0-100", "soft 200-260", "soft 320-380", "strong 400-500", "strong 600-700",
    "strong 800-900", "strong 1020-1200", "strong 1200-1300", "strong 1370-1650",
  ]
}

test "slow motion stretches the sound, and turning it off silences it" {
  tab = open_tab("/")
  tab.click("½×")
  tab.click("Play this signal")
  expect written(Speaker.play.calls[0].args.notes) == ["high 0-160", "strong 0-200"]
  tab.click("Sound")
  expect Speaker.play.calls[1].args.notes.is_empty()
}

test "gloves that go on partway leave just the beeps to come" {
  tab = open_tab("/")
  choose(tab, "Wrong item")
  tab.click("Play this signal")
  wait(300ms)
  tab.click("Gloves")
  expect Speaker.play.calls[1].args.notes is [Note { cue: :low, start: 0, .. }]
}

test "a second press sounds the signal again, and Stop silences a burst" {
  tab = open_tab("/")
  for button in ["Play this signal", "Play this signal", "Play the burst", "Stop"] {
    tab.click(button)
  }

  expect Speaker.play.calls.map(call => call.args.notes.size) == [2, 2, 18, 0]
}

test "a phone gives every buzz of a long burst, on time" {
  set_time_limit(120s)
  trill = signal_of(List.filled_by(4, i => (Cue.soft, i * 50 + 20, i * 50 + 50)))
  var saved = Profile(trill, 200)
  for _ in 0..16 { saved.add_scan(trill.id) }
  tab = open_with(saved)
  tab.click("Play the burst")

  // This is Chromium's motor. It keeps 99 of a pattern's times, and drops the last pattern's rest.
  var felt = List<(Int, Int)>(), taken = 0
  for now in 0..3200 by 10 {
    wait(5ms)
    for call in Speaker.vibrate.calls[taken..] {
      felt.retain(((_, end)) => end <= now)
      var at = now
      for index, time in call.args.pattern {
        if index < 99 and index % 2 == 0 and time > 0 { felt.push((at, at + time)) }
        at += time
      }

      taken += 1
    }

    wait(5ms)
  }

  expect felt.size == 64
  expect felt == List.filled_by(64, i => (i * 50 + 20, i * 50 + 50))
}

test "once the motor is stopped, the rest of the burst doesn't start it again" {
  tab = open_tab("/")
  tab.click("Play the burst")
  wait(100ms)
  tab.click(each("Stop", "Gloves", "Sound"))
  wait(2s)
  later = Speaker.vibrate.calls[1..]
  expect not later.is_empty() and later.all(call => call.args.pattern == [0])
}
