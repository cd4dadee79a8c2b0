// The device's speaker and vibration motor. They're behind a port so that a test can listen in.
import browser
import ./rules/pulse { Cue }
import ./rules/score { Note, Pattern }

pub port Speaker {
  // Plays these in place of whatever is playing.
  play(notes: List<Note>)

  // Runs the motor to this pattern, in place of any other.
  vibrate(pattern: Pattern)
}

pub data BrowserSpeaker {}

pub BrowserSpeaker is Speaker {
  fn play(self, notes: List<Note>) { sound(notes) }

  fn vibrate(self, pattern: Pattern) {
    if navigator.supports("vibrate") {
      _ = navigator.vibrate(pattern) catch _ { false }
    }
  }
}

// Without a fade, a note would start and end with a click.
const fade_seconds = 0.002

// A browser allows sound only after a click or a key press, so this is made for the first note.
var audio: AudioContext? = none

// All the notes that are due go through this, so unplugging it silences them.
var outlet: GainNode? = none

// A cue's pitch in hertz, and its volume. A buzz is a low hum, since most devices have no motor.
table voice(cue: Cue) -> (F64, F64) {
  :low                     => (440.0, 0.07)
  :middle                  => (1100.0, 0.05)
  :high                    => (2350.0, 0.04)
  :soft                    => (58.0, 0.04)
  :strong                  => (82.0, 0.12)
  :green or :amber or :red => (0.0, 0.0)
}

fn sound(notes: [Note]) {
  if @outlet.take() is some(plugged) { plugged.disconnect() }
  if notes.is_empty() { return }
  if @audio is none and window.supports("AudioContext") { @audio = AudioContext() }
  context = @audio else return
  mixer = GainNode(context)
  mixer.connect(context.destination)
  now = context.current_time
  for note in notes { schedule(note, now, context, mixer) }
  @outlet = mixer
}

fn schedule(note: Note, now: F64, context: AudioContext, mixer: GainNode) {
  (hertz, volume) = voice(note.cue)
  (start, end) = (now + F64(note.start) / 1000.0, now + F64(note.end) / 1000.0)
  wave = OscillatorNode(context, frequency: hertz, type: :square)
  envelope = GainNode(context, gain: 0.0)
  envelope.gain.set_target_at_time(volume, start, fade_seconds)
  envelope.gain.set_target_at_time(0.0, end, fade_seconds)
  wave.connect(envelope)
  envelope.connect(mixer)
  wave.start(start)
  wave.stop(end + 5.0 * fade_seconds)
}
