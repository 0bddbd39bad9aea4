// Keeps the game, as keeper.stet keeps the player's glove. Only this file can change `game`, and no
// pub function here takes one, so no other file can put back an earlier copy and call again.
import ../world/game { Game }
import ../world/puzzle { GameNumber, last_number }

pub var game: Game? = none

pub live round: Int? = @game?.round

// With no number, one is drawn.
pub fn start(typed: GameNumber?) {
  claim @game is some(now) and now.calls.is_empty() and now.is_drawn == (typed is none)
  claim if typed is not none { @game?.number == typed }

  @game = Game(typed else (1 + Random.below(last_number)), typed is none)
}

pub fn stop() {
  claim @game is none

  @game = none
}

// The controls for the player's own mold and glove aren't drawn during a game. If one ever were,
// this would stop it.
pub fn rule_out_a_game() {
  claim @game is none

  if @game is not none { panic("the player's own glove waits until the game is over") }
}
