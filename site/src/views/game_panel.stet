// A round of "Which finger?".
import ../rules/mold { Finger }
import ../state/referee
import ../state/workshop
import ../world/game { Game }
import ../world/puzzle { rounds }

pub view Scoreboard(game: Game) {
  <div class="scoreboard">
    <p>
      <span>"Game {game.number}"</span>
      <span>"Round {game.round + 1} of {rounds}"</span>
      <strong>"Score {game.score()}"</strong>
    </p>
    <BackButton/>
  </div>
}

pub view BackButton() {
  <button
    class="link"
    on.click={
      workshop.leave_game()
      Window.focus("start-game")
    }
  >
    "Back to my glove"
  </button>
}

pub view GamePanel(game: Game) {
  <section class="stack tight">
    <h2 id="question" tabindex="-1" autofocus>"Which finger will balloon?"</h2>
    <div class="calls">
      for finger in Finger.all { <CallButton game={game} finger={finger}/> }
    </div>
  </section>
}

pub view CallButton(game: Game, finger: Finger) {
  live coats = game.puzzle().coats[Int(finger)]

  <button
    class="plain"
    aria-label="Call the {finger.label}"
    aria-describedby="facts-{finger.name}"
    disabled={not game.can_call(finger)}
  >
    <strong>{finger.name}</strong>
    <span id="facts-{finger.name}">
      <span>{@coats.with_noun("coat", "coats")}</span>
      <span>"{finger.width} mm"</span>
      if game.puzzle().band == finger { <span class="sealed">"banded"</span> }
    </span>
  </button>
}
