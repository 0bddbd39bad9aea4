// What is on the bench, and the things that a player can do to it.
import widgets/toasts
import ../paint/skin { Latex }
import ../rules/mold { Finger, Part }
import ../world/bench { Bench }
import ../world/commotion { Commotion }
import ../world/faucet { Pouring }
import ../world/plane { Vec }
import ../world/pose { Pose }
import ../world/puzzle { GameNumber }
import ../world/stunt { Stunt }
import ../world/toy { Move, Toy, button_squeeze_seconds }
import ../world/tricks { Trick }
import ./keeper
import ./referee
import ./sound

pub table Stage | label: Str {
  dipping       | "Dip"
  filling       | "Fill"
  playing       | "Squeeze"
}

pub var workbench = Bench()
pub var latex = Latex.yellow
pub var commotion = Commotion()

// These carry over from one glove to the next.
pub var tricks_done: List<Trick> = []

// The glove that's in the scene, which is the game's while one is on.
pub live toy: Toy? = referee.game?.trial.toy else keeper.toy

pub live stage: Stage = match @toy {
  none => :dipping
  some(made) => if made.glove.is_knotted() { :playing } else { :filling }
}

pub fn hand() -> Pose { @toy?.pose() else @workbench.pose() }

pub fn advance(seconds: F64) {
  pass_time(seconds)
  shown = @toy else return
  for noise in @commotion.listen(shown, seconds) { sound.play(noise) }
  for trick in Trick.all.filter(trick => trick.is_shown_by(shown)) { award(trick) }
}

fn pass_time(seconds: F64) {
  claim if old referee.game is not none {
    identical(@workbench, old @workbench) and identical(keeper.toy, old keeper.toy)
  }

  if referee.game is not none {
    referee.advance(seconds)
    prove identical(@workbench, old @workbench)
    prove identical(keeper.toy, old keeper.toy)
  } else if keeper.toy is none {
    @workbench.advance(seconds)
  } else {
    keeper.advance(seconds)
  }
}

fn award(trick: Trick) {
  claim if old referee.game is not none { @tricks_done == old @tricks_done }

  if referee.game is not none or @tricks_done.has(trick) { return }
  @tricks_done.push(trick)
  toasts.show("Trick done: {trick.label}", kind: :success, duration: 3s)
}

pub fn choose_latex(choice: Latex) { @latex = choice }

pub fn dip() {
  claim referee.game is none

  referee.rule_out_a_game()
  @workbench.plunge()
}

pub fn toggle_soap(part: Part) {
  claim referee.game is none

  referee.rule_out_a_game()
  @workbench.toggle_soap(part)
}

pub fn hold_mold_at(height: F64) {
  claim referee.game is none

  referee.rule_out_a_game()
  @workbench.hold_at(height)
}

pub fn let_go() {
  claim if old referee.game is not none { identical(@workbench, old @workbench) }

  if referee.game is none { @workbench.let_go() }
  handle(:let_go)
}

fn handle(move: Move) {
  if referee.game is none { keeper.handle(move) } else { referee.handle(move) }
}

pub fn set_band(finger: Finger, is_on: Bool) {
  claim before keeper.set_band(changed, wanted) { changed == finger and wanted == is_on }
  claim before referee.set_band(changed, wanted) { changed == finger and wanted == is_on }

  if referee.game is none {
    keeper.set_band(finger, is_on)
  } else {
    referee.set_band(finger, is_on)
  }
}

pub fn peel() { keeper.peel(@workbench.mold) }

// Starts pouring this way, or stops if it already is.
pub fn toggle_pouring(pouring: Pouring) {
  handle(:pour(if keeper.toy?.faucet.pouring == pouring { :stopped } else { pouring }))
}

pub fn start_squeezing(part: Part) { handle(:squeeze(part, none)) }

pub fn squeeze_for_a_while(part: Part) { handle(:squeeze(part, button_squeeze_seconds)) }

pub fn drag(part: Part, to: Vec) { handle(:drag(part, to)) }

pub fn perform(stunt: Stunt) { handle(:perform(stunt)) }

pub fn even_out() { handle(:even_out) }

pub fn is_banded(finger: Finger) -> Bool { @toy?.glove.finger(finger).is_banded else false }

pub fn toggle_cord() { handle(:toggle_cord) }

pub fn start_over() {
  claim referee.game is none

  referee.rule_out_a_game()
  @workbench = Bench()
  keeper.discard()
  @commotion = Commotion()
}

pub fn start_game(typed: GameNumber?) {
  claim keeper.toy?.glove == old keeper.toy?.glove and @workbench.mold == old @workbench.mold

  handle(:pour(:stopped))
  prove keeper.toy?.glove == old keeper.toy?.glove
  let_go()
  prove @workbench.mold == old @workbench.mold
  prove keeper.toy?.glove == old keeper.toy?.glove
  referee.start(typed)
  @commotion = Commotion()
}

pub fn next_glove() {
  referee.next()
  @commotion = Commotion()
}

pub fn leave_game() {
  claim identical(keeper.toy, old keeper.toy) and identical(@workbench, old @workbench)

  referee.stop()
  @commotion = Commotion()
}
