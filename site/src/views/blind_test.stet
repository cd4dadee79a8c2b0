// Lets the administrator find out whether she can tell a pair apart herself.
import icons { Icon }
import ../rules/burst
import ../rules/signal { Signal }
import ../rules/verdict { Pair }
import ../state/document
import ../state/player
import ../state/worker

data Round { played: Text, was_right: Bool }

fn score(rounds: [Round]) -> Text {
  last = rounds.last() else return "Can you tell them apart yourself?"
  mark = if last.was_right { "Right" } else { "No" }
  right = rounds.count(round => round.was_right)
  "{mark}, it was “{last.played}”. You have {right} of {rounds.size}."
}

pub view BlindTest(pair: Pair) {
  var secret: Signal? = none
  var rounds: List<Round> = []

  // A score only means something for the conditions that it was made in.
  task start_over {
    restart on pair, worker.muted, document.current.gap, player.speed, player.has_sound

    (@secret, @rounds) = (none, [])
  }

  fn play_secret() {
    picked = @secret else if Random.below(2) == 0 { pair.first } else { pair.second }
    player.perform(:blind_test, [burst.alone(picked, document.current.gap)])
    @secret = picked
  }

  fn guess(id: Int) {
    played = @secret.take() else return
    @rounds.push(Round { played: played.name, was_right: played.id == id })
    Window.focus("play-secret")
  }

  <div class="blind-test row" role="group" aria-label="Blind test">
    <button id="play-secret" class="small" on.click={play_secret()}>
      <Icon name={icons.dices}/>
      if @secret is none { "Play one at random" } else { "Play it again" }
    </button>
    <p role="status">
      if @secret is none { {score(@rounds)} } else { "Which was it?" }
    </p>
    if @secret is not none {
      for choice in [pair.first, pair.second] {
        <button class="small" aria-label="It was {choice.name}" on.click={guess(choice.id)}>
          {choice.name}
        </button>
      }
    }
  </div>
}
