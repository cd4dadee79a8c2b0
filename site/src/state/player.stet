// What the handset is playing, and how far it has got.
import ../rules/burst { Play }
import ../rules/pulse { Cue, Track }
import ../rules/score
import ../rules/signal { Signal }
import ../speaker { Speaker }
import ./document
import ./worker

// The part of the page that asked for something to be played.
pub type Source = editor | burst | comparison | blind_test | log

pub table Speed | slowdown: Int | label: Str {
  full          | 1             | "1×"
  half          | 2             | "½×"
  quarter       | 4             | "¼×"
}

pub var source: Source? = none
pub var plays: List<Play> = []
pub var speed = Speed.full
pub var has_sound = true
var elapsed_ms = 0.0
var performances = 0

pub live now = @elapsed_ms.floor().to_int() else panic("a burst lasts only seconds")
pub live playing = burst.playing_at(@plays, @now)
pub live burst_plays = burst.play_burst(document.current.scanned(), document.current.gap)

pub fn output(track: Track) -> Cue? {
  if worker.muted.mutes(track) { return none }
  play = try @playing
  play.signal.cue_at(track, @now - play.start)
}

pub action perform(from: Source, wanted: List<Play>) {
  restart if running

  // An edit stops the playback, which would no longer match what's drawn.
  profile = document.current
  (@source, @plays, @elapsed_ms) = (from, wanted, 0.0)
  @performances += 1

  // A blind test always takes the same time, so that its length gives nothing away.
  end = if from == :blind_test { profile.gap } else { burst.last_end(wanted) }
  var last_frame = await Window.next_frame()
  while @now < end and document.current == profile {
    frame = await Window.next_frame()
    @elapsed_ms += (frame - last_frame) / F64(@speed.slowdown)
    last_frame = frame
  }

  fall_silent()
}

fn fall_silent() { (@source, @plays) = (none, []) }

pub fn stop() {
  perform.stop()
  fall_silent()
}

pub fn play_whole(played: Signal) { perform(:editor, [burst.alone(played, played.length)]) }

pub fn toggle_burst() {
  if @source == :burst { stop() } else { perform(:burst, @burst_plays) }
}

pub fn set_speed(chosen: Speed) { @speed = chosen }

pub fn set_sound(is_on: Bool) { @has_sound = is_on }

// Notes are scheduled ahead, since frames are too coarse to time a beep by. So they're scheduled
// afresh whenever anything that they depend on changes.
task keep_sound_in_step {
  run while @performances > 0
  restart on @performances, @plays, @speed, @has_sound, worker.muted

  notes = if @has_sound { score.notes(@plays, worker.muted, @now, @speed.slowdown) } else { [] }
  Speaker.play(notes)
  for pattern in score.vibration_patterns(notes) {
    Speaker.vibrate(pattern)
    await sleep(Duration.from_ms(pattern.sum()))
  }
}
