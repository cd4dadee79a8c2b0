// The keyboard's shortcuts.
import widgets/shortcuts { Command }
import ../rules/pulse { Track }
import ./document
import ./player
import ./selection
import ./worker

pub type Action = play_signal | play_burst | mute(Track) | undo | redo | help

pub const all: List<Command<Action>> = [
  Command { id: :play_signal, label: "Play the signal", keys: "p" },
  Command { id: :play_burst, label: "Play or stop the burst", keys: "b" },
  Command { id: :mute(:light), label: "Look away", keys: "l" },
  Command { id: :mute(:tone), label: "Earplugs in or out", keys: "e" },
  Command { id: :mute(:vibration), label: "Gloves on or off", keys: "g" },
  Command { id: :undo, label: "Undo", keys: "mod+z" },
  Command { id: :redo, label: "Redo", keys: "mod+shift+z" },
  Command { id: :help, label: "Help", keys: "?" },
]

pub var shows_help = false
var listener = shortcuts.Listener()

pub fn set_help(is_shown: Bool) { @shows_help = is_shown }

pub fn press(event: KeyEvent) {
  pressed = @listener.press(event, all) else return
  match pressed {
    :play_signal => player.play_whole(selection.chosen)
    :play_burst => player.toggle_burst()
    :mute(track) => worker.toggle(track)
    :undo => document.step_back()
    :redo => document.step_forward()
    :help => set_help(true)
  }
}
