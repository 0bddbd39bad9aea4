// Keeps the game, as keeper.stet keeps the player's glove. Only this file can change `game`, and no
// pub function here takes one, so no other file can put back an earlier copy and call again.
//
// Each function claims to change the game by one of its methods, whose own claims are the rules.
import ../rules/mold { Finger }
import ../world/game { Game }
import ../world/puzzle { GameNumber, last_number }
import ../world/toy { Move }
import ./best_score

pub var game: Game? = none

pub live round: Int? = @game?.round

// Whether the player has asked for this game's summary.
pub var is_summed_up = false

// With no number, one is drawn.
pub fn start(typed: GameNumber?) {
  claim @game is some(now) and now.calls.is_empty() and now.is_drawn == (typed is none)
  claim if typed is not none { @game?.number == typed }

  @game = Game(typed else (1 + Random.below(last_number)), typed is none)
  @is_summed_up = false
}

pub fn call(finger: Finger) {
  claim identical(@game, old @game.map(game => called(game, finger)))

  if edit @game is some(game) { game.call(finger) }
}

pub fn advance(seconds: F64) {
  claim identical(@game, old @game.map(game => advanced(game, seconds)))

  if edit @game is some(game) {
    was_finished = game.is_finished()
    game.advance(seconds)
    if game.is_finished() and not was_finished { best_score.record(game) }
  }
}

pub fn handle(move: Move) {
  claim identical(@game, old @game.map(game => handled(game, move)))

  if edit @game is some(game) { game.handle(move) }
}

pub fn set_band(finger: Finger, is_on: Bool) {
  claim identical(@game, old @game.map(game => rebanded(game, finger, is_on)))

  if edit @game is some(game) { game.set_band(finger, is_on) }
}

pub fn next() {
  claim identical(@game, old @game.map(game => moved_on(game)))

  if edit @game is some(game) { game.next() }
}

pub fn sum_up() {
  claim identical(@game, old @game)

  @is_summed_up = true
}

pub fn stop() {
  claim @game is none

  @game = none
}

// The controls for the player's own mold and glove aren't drawn during a game. If one ever were,
// this would stop it.
pub fn rule_out_a_game() {
  claim @game is none

  if @game is not none { panic("the player's own glove waits until the game is over") }
}

// A claim can't call a method that edits, so these run one on a copy.
fn called(take game: Game, finger: Finger) -> Game {
  game.call(finger)
  game
}

fn advanced(take game: Game, seconds: F64) -> Game {
  game.advance(seconds)
  game
}

fn handled(take game: Game, move: Move) -> Game {
  game.handle(move)
  game
}

fn rebanded(take game: Game, finger: Finger, is_on: Bool) -> Game {
  game.set_band(finger, is_on)
  game
}

fn moved_on(take game: Game) -> Game {
  game.next()
  game
}
