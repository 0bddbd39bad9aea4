// The way into a game.
import ../state/best_score
import ../state/workshop
import ../world/puzzle { GameNumber, last_number }

fn parse_number(text: Str) -> GameNumber? { GameNumber.of(try text.trim().parse_digits(10)) }

pub view GameForm(label: Str) {
  var typed = ""
  var is_refused = false

  fn start() {
    number = parse_number(@typed)
    @is_refused = number is none and not @typed.is_blank()
    if not @is_refused { workshop.start_game(number) }
  }

  <form class="game-form" on.submit={start()}>
    <input
      aria-label="Game number"
      aria-invalid={@is_refused}
      placeholder="Game number"
      inputmode="numeric"
      autocomplete="off"
      value={edit @typed}
    />
    <button id="start-game">{label}</button>
    <small class="muted best">
      if best_score.points is some(points) { "Best score: {points}" } else { "No best score" }
      if best_score.is_unsaved { " (not saved)" }
    </small>
    <small class="muted about">"It's a guessing game. You can leave the number out."</small>
    if @is_refused {
      <p role="alert" class="danger">
        "Type a whole number from 1 to {last_number}, or leave it blank to have one drawn."
      </p>
    }
  </form>
}

expect parse_number(" 42 ") == 42 and parse_number("0042") == 42
expect parse_number(each("+5", "1e3", "4 2", "1,000", "٤", "99999999999999999999")) is none
