// The best score, which is all that the page saves.
import ../world/game { Game }
import ../world/puzzle { rounds }

const key = "best-score"

pub var points: Int? = saved()
pub var is_unsaved = false

// Anything that isn't a score is taken for none.
fn saved() -> Int? {
  number = try (try Storage.get(:local, key)).parse_digits(10)
  if number <= rounds { number } else { none }
}

pub fn record(game: Game) {
  // Only a finished game with a drawn number counts, and the best never falls.
  claim if game.is_drawn and game.answers.size == 10 {
    @points is some(best) and best >= game.score() and best >= (old @points else 0)
  } else {
    @points == old @points and Storage.set never called
  }

  if not game.is_drawn or not game.is_finished() { return }

  // Another tab may have saved a better one.
  best = max(game.score(), max(@points else 0, saved() else 0))
  @points = best
  @is_unsaved = not Storage.set(:local, key, "{best}")
}
