// A round of "Which finger?".
import icons { Icon }
import ../rules/mold { Finger }
import ../state/referee
import ../state/screen
import ../state/workshop
import ../world/forecast
import ../world/game { Game }
import ../world/puzzle { rounds }
import ./play_panel { Playthings }
import ./summary { Summary }

pub view Scoreboard(game: Game) {
  <div class="scoreboard">
    <p>
      <span>"Game {game.number}"</span>
      <span>"Round {game.round + 1} of {rounds}"</span>
      <strong>"Score {game.score()}"</strong>
    </p>
    <BackButton/>
  </div>
}

pub view BackButton() {
  <button
    class="link"
    on.click={
      workshop.leave_game()
      Window.focus("start-game")
    }
  >
    "Back to my glove"
  </button>
}

fn verdict(choice: Finger?, answer: Finger?) -> Text {
  match (choice, answer) {
    (none, _) => "Tap a finger, or press its button."
    (some(called), none) => "You called the {called.label}. Here come the tongs…"
    (some(called), some(first)) if called == first => "Right! The {first.label} ballooned."
    (some(_), some(first)) => "Wrong. The {first.label} ballooned."
  }
}

table Ruling | color: Literal | mark: icons.Drawing {
  right      | "#1a7f37"      | icons.check
  wrong      | "#c92f2f"      | icons.x
}

view Verdict(choice: Finger?, answer: Finger?) {
  live ruling = answer.map(first => if choice == first { Ruling.right } else { Ruling.wrong })

  <p
    role="status"
    class="verdict"
    class.ruled={@ruling is not none}
    style.background-color={@ruling?.color else "transparent"}
  >
    if @ruling is some(ruling) { <Icon name={ruling.mark}/> }
    {verdict(choice, answer)}
  </p>
}

pub view GamePanel(game: Game) {
  if screen.current == :summary { <Summary game={game}/> } else { <Round game={game}/> }
}

view Round(game: Game) {
  live answer = game.answers.get(game.round)

  <section class="stack tight">
    <hgroup>
      <h2 id="question" tabindex="-1" autofocus>"Which finger will balloon?"</h2>
      <Verdict choice={game.calls.get(game.round)} answer={@answer}/>
    </hgroup>
    <div class="calls">
      for finger in Finger.all { <CallButton game={game} finger={finger}/> }
    </div>
    if @answer is none {
      <small class="muted">
        "Thin, wide rubber gives way first, and a finger that hangs low has a head start."
      </small>
    } else {
      <div class="actions">
        if game.is_finished() {
          <button class="primary" autofocus on.click={referee.sum_up()}>"See the summary"</button>
        } else {
          <NextButton/>
        }
      </div>
      <Playthings/>
    }
  </section>
}

fn call(finger: Finger) {
  claim before referee.call(called) { called == finger }

  referee.call(finger)

  // The button is about to be disabled, and would lose the focus.
  Window.focus("question")
}

pub view CallButton(game: Game, finger: Finger) {
  live puzzle = game.puzzle()
  live is_call = game.calls.get(game.round) == finger
  live answer = game.answers.get(game.round)

  <button
    class="plain"
    class.called={@is_call}
    class.answer={@answer == finger}
    aria-label="Call the {finger.label}"
    aria-describedby="facts-{finger.name}"
    disabled={not game.can_call(finger)}
    on.click={call(finger)}
  >
    <strong>{finger.name}</strong>
    <span id="facts-{finger.name}">
      <span>{@puzzle.coats[Int(finger)].with_noun("coat", "coats")}</span>
      <span>"{finger.width} mm"</span>
      if @puzzle.band == finger {
        <span class="sealed">"sealed"</span>
      } else if @answer is not none {
        <span>{forecast.gives_at_text(game.trial.toy.glove, finger)}</span>
      }
      if @is_call { <span class="mark">"your call"</span> }
      if @answer == finger { <span class="mark">"answer"</span> }
    </span>
  </button>
}

pub view NextButton() {
  <button class="primary" autofocus on.click={workshop.next_glove()}>"Next glove"</button>
}
