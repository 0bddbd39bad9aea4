// What is on the bench, and the things that a player can do to it.
import widgets/toasts
import ../paint/skin { Latex }
import ../rules/mold { Finger, Part }
import ../world/bench { Bench }
import ../world/commotion { Commotion }
import ../world/figure { Figure }
import ../world/plane { Vec }
import ../world/stunt { Stunt }
import ../world/toy { Pouring, button_squeeze_seconds }
import ../world/tricks { Trick }
import ./keeper
import ./sound

pub table Stage | label: Str {
  dipping       | "Dip"
  filling       | "Fill"
  playing       | "Squeeze"
}

pub var workbench = Bench()
pub var latex = Latex.yellow
pub var commotion = Commotion()

// These carry over from one glove to the next.
pub var tricks_done: List<Trick> = []

pub live stage: Stage = match keeper.toy {
  none => :dipping
  some(made) => if made.glove.is_knotted() { :playing } else { :filling }
}

pub fn hand() -> Figure { keeper.toy?.figure() else @workbench.figure() }

pub fn advance(seconds: F64) {
  if keeper.toy is none { @workbench.advance(seconds) } else { keeper.advance(seconds) }
  if keeper.toy is some(toy) {
    for noise in @commotion.listen(toy, seconds) { sound.play(noise) }
    for trick in Trick.all.filter(trick => trick.is_shown_by(toy)) { award(trick) }
  }
}

fn award(trick: Trick) {
  if @tricks_done.has(trick) { return }
  @tricks_done.push(trick)
  toasts.show("Trick done: {trick.label}", kind: :success, duration: 3s)
}

pub fn choose_latex(choice: Latex) { @latex = choice }

pub fn dip() { @workbench.plunge() }

pub fn toggle_soap(part: Part) { @workbench.toggle_soap(part) }

pub fn hold_mold_at(height: F64) { @workbench.hold_at(height) }

pub fn let_go() {
  @workbench.let_go()
  keeper.handle(:let_go)
}

pub fn peel() { keeper.peel(@workbench.mold) }

// Starts pouring this way, or stops if it already is.
pub fn toggle_pouring(pouring: Pouring) {
  keeper.handle(:pour(if keeper.toy?.pouring == pouring { :stopped } else { pouring }))
}

pub fn start_squeezing(part: Part) { keeper.handle(:squeeze(part, none)) }

pub fn squeeze_for_a_while(part: Part) { keeper.handle(:squeeze(part, button_squeeze_seconds)) }

pub fn drag(part: Part, to: Vec) { keeper.handle(:drag(part, to)) }

pub fn perform(stunt: Stunt) { keeper.handle(:perform(stunt)) }

pub fn is_banded(finger: Finger) -> Bool { keeper.toy?.glove.finger(finger).is_banded else false }

pub fn toggle_cord() { keeper.handle(:toggle_cord) }

pub fn start_over() {
  @workbench = Bench()
  keeper.discard()
  @commotion = Commotion()
}
