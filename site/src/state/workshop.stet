// What is on the bench, and the things that a player can do to it. Every control reaches the
// player's mold and glove through this file, and never calls their keepers.
//
// The keepers have each caller prove that no game is on. So a function here either rules one out or
// sends its work to the game, and the two groups below say which.
import widgets/toasts
import ../paint/skin { Latex }
import ../rules/mold { Finger, Part }
import ../world/commotion { Commotion }
import ../world/faucet { Pouring }
import ../world/plane { Vec }
import ../world/pose { Pose }
import ../world/puzzle { GameNumber }
import ../world/stunt { Stunt }
import ../world/toy { Move, Toy, button_squeeze_seconds }
import ../world/tricks { Trick }
import ./keeper
import ./mold_keeper
import ./referee
import ./sound

pub table Stage | label: Str {
  dipping       | "Dip"
  filling       | "Fill"
  playing       | "Squeeze"
}

pub var latex = Latex.yellow
pub var commotion = Commotion()

// These carry over from one glove to the next.
pub var tricks_done: List<Trick> = []

// Other files read the mold here, as they do the glove.
pub live workbench = mold_keeper.workbench

// The glove that's in the scene, which is the game's while one is on.
pub live toy: Toy? = referee.game?.trial.toy else keeper.toy

pub live stage: Stage = match @toy {
  none => :dipping
  some(made) => if made.glove.is_knotted() { :playing } else { :filling }
}

// Noises belong to the glove that made them, so they go whenever another takes its place.
task hush_between_gloves {
  restart on referee.round, keeper.toy is none

  @commotion = Commotion()
}

pub fn hand() -> Pose { @toy?.pose() else @workbench.pose() }

pub fn is_banded(finger: Finger) -> Bool { @toy?.glove.finger(finger).is_banded else false }

pub fn advance(seconds: F64) {
  pass_time(seconds)
  shown = @toy else return
  for noise in @commotion.listen(shown, seconds) { sound.play(noise) }
  for trick in Trick.all.filter(trick => trick.is_shown_by(shown)) { award(trick) }
}

fn pass_time(seconds: F64) {
  claim if old referee.game is not none {
    identical(mold_keeper.workbench, old mold_keeper.workbench)
      and identical(keeper.toy, old keeper.toy)
  }

  if referee.game is not none {
    referee.advance(seconds)
  } else if keeper.toy is none {
    mold_keeper.advance(seconds)
  } else {
    keeper.advance(seconds)
  }
}

fn award(trick: Trick) {
  claim if old referee.game is not none { @tricks_done == old @tricks_done }

  if referee.game is not none or @tricks_done.has(trick) { return }
  @tricks_done.push(trick)
  toasts.show("Trick done: {trick.label}", kind: :success, duration: 3s)
}

pub fn choose_latex(choice: Latex) { @latex = choice }

// These are only for the player's own mold and glove. Their controls aren't drawn during a game, so
// each begins by ruling one out.

pub fn dip() {
  referee.rule_out_a_game()
  mold_keeper.plunge()
}

pub fn toggle_soap(part: Part) {
  referee.rule_out_a_game()
  mold_keeper.toggle_soap(part)
}

pub fn hold_mold_at(height: F64) {
  referee.rule_out_a_game()
  mold_keeper.hold_at(height)
}

pub fn peel() {
  referee.rule_out_a_game()
  keeper.peel(mold_keeper.workbench.mold)
}

pub fn take_ready_made() {
  referee.rule_out_a_game()
  keeper.take_ready_made()
}

pub fn knot() {
  referee.rule_out_a_game()
  keeper.knot()
}

pub fn untie() {
  referee.rule_out_a_game()
  keeper.untie()
}

pub fn start_over() {
  referee.rule_out_a_game()
  mold_keeper.clean()
  keeper.discard()
}

// These are for whichever glove is in the scene, so they go to the referee while a game is on. A
// new one should make a Move and call `handle`.

fn handle(move: Move) {
  if referee.game is none { keeper.handle(move) } else { referee.handle(move) }
}

pub fn let_go() {
  claim if old referee.game is not none {
    identical(mold_keeper.workbench, old mold_keeper.workbench)
  }

  if referee.game is none { mold_keeper.let_go() }
  handle(:let_go)
}

pub fn set_band(finger: Finger, is_on: Bool) {
  claim before keeper.set_band(changed, wanted) { changed == finger and wanted == is_on }
  claim before referee.set_band(changed, wanted) { changed == finger and wanted == is_on }

  if referee.game is none {
    keeper.set_band(finger, is_on)
  } else {
    referee.set_band(finger, is_on)
  }
}

// Starts pouring this way, or stops if it already is.
pub fn toggle_pouring(pouring: Pouring) {
  handle(:pour(if keeper.toy?.faucet.pouring == pouring { :stopped } else { pouring }))
}

pub fn start_squeezing(part: Part) { handle(:squeeze(part, none)) }

pub fn squeeze_for_a_while(part: Part) { handle(:squeeze(part, button_squeeze_seconds)) }

pub fn drag(part: Part, to: Vec) { handle(:drag(part, to)) }

pub fn perform(stunt: Stunt) { handle(:perform(stunt)) }

pub fn even_out() { handle(:even_out) }

pub fn toggle_cord() { handle(:toggle_cord) }

// These start a game, move it on and leave it.

pub fn start_game(typed: GameNumber?) {
  claim keeper.toy?.glove == old keeper.toy?.glove
    and mold_keeper.workbench.mold == old mold_keeper.workbench.mold

  handle(:pour(:stopped))
  let_go()

  // Without this step, the proof takes a long search.
  prove keeper.toy?.glove == old keeper.toy?.glove
  referee.start(typed)
}

pub fn next_glove() { referee.next() }

pub fn leave_game() {
  claim identical(keeper.toy, old keeper.toy)
    and identical(mold_keeper.workbench, old mold_keeper.workbench)

  referee.stop()
}
