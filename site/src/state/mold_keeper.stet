// Keeps the player's mold, as keeper.stet keeps the glove. The mold waits while a game is on too,
// so every function here, and any new one, begins with `proved require referee.game is none`.
import ../rules/mold { Part }
import ../world/bench { Bench }
import ./referee

pub var workbench = Bench()

pub fn advance(seconds: F64) {
  proved require referee.game is none

  @workbench.advance(seconds)
}

pub fn plunge() {
  proved require referee.game is none

  @workbench.plunge()
}

pub fn toggle_soap(part: Part) {
  proved require referee.game is none

  @workbench.toggle_soap(part)
}

pub fn hold_at(height: F64) {
  proved require referee.game is none

  @workbench.hold_at(height)
}

pub fn let_go() {
  proved require referee.game is none

  @workbench.let_go()
}

pub fn clean() {
  proved require referee.game is none

  @workbench = Bench()
}
