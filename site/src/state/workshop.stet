// What is on the bench, and the things that a player can do to it.
import widgets/toasts
import ../paint/skin { Latex }
import ../rules/glove { Glove }
import ../rules/mold { Finger, Part }
import ../world/bench { Bench }
import ../world/commotion { Commotion }
import ../world/figure { Figure }
import ../world/plane { Vec }
import ../world/stunt { Stunt }
import ../world/toy { Pouring, Toy }
import ../world/tricks { Trick }
import ./sound

pub table Stage | label: Str {
  dipping       | "Dip"
  filling       | "Fill"
  playing       | "Squeeze"
}

pub var workbench = Bench()
pub var latex = Latex.yellow

// This is none until a glove has been peeled off the mold.
pub var toy: Toy? = none
pub var commotion = Commotion()

// These carry over from one glove to the next.
pub var tricks_done: List<Trick> = []

pub live stage: Stage = match @toy {
  none => :dipping
  some(made) => if made.glove.is_knotted() { :playing } else { :filling }
}

pub fn hand() -> Figure { @toy?.figure() else @workbench.figure() }

pub fn advance(seconds: F64) {
  if edit @toy is some(toy) { toy.advance(seconds) } else { @workbench.advance(seconds) }
  if @toy is some(toy) {
    for noise in @commotion.listen(toy, seconds) { sound.play(noise) }
    for trick in Trick.all.filter(trick => trick.is_shown_by(toy)) { award(trick) }
  }
}

fn award(trick: Trick) {
  if @tricks_done.has(trick) { return }
  @tricks_done.push(trick)
  toasts.show("Trick done: {trick.label}", kind: :success, duration: 3s)
}

pub fn choose_latex(choice: Latex) { @latex = choice }

pub fn dip() { @workbench.plunge() }

pub fn toggle_soap(part: Part) { @workbench.toggle_soap(part) }

pub fn hold_mold_at(height: F64) { @workbench.hold_at(height) }

pub fn let_go() {
  @workbench.let_go()
  if edit @toy is some(toy) { toy.let_go() }
}

pub fn peel() {
  if glove.peel(@workbench.mold) is some(empty) { @toy = Toy(empty) }
}

pub fn take_ready_made() { @toy = Toy(ready_made()) }

// A filled glove whose parts were dipped at random.
fn ready_made() -> Glove {
  var form = mold.Mold()
  for part in mold.parts {
    for _ in 0..2 + Random.below(3) { form.coat(part) }
  }

  var made = glove.peel(form) else panic("every part was given a coat")
  made.pour_in(14_000)
  made.knot()
  made
}

// Starts pouring this way, or stops if it already is.
pub fn toggle_pouring(pouring: Pouring) {
  if edit @toy is some(toy) {
    toy.pour(if toy.pouring == pouring { :stopped } else { pouring })
  }
}

pub fn knot() {
  claim if old @toy is some(before) {
    @toy is some(now) and now.glove.is_retied(before.glove, :knotted(before.glove.water()))
  }

  if edit @toy is some(toy) { toy.knot() }
}

pub fn untie() {
  claim if old @toy is some(before) {
    @toy is some(now) and now.glove.is_retied(before.glove, :open)
  }

  if edit @toy is some(toy) { toy.untie() }
}

pub fn start_squeezing(part: Part) {
  if edit @toy is some(toy) { toy.squeeze(part) }
}

pub fn squeeze_for_a_while(part: Part) {
  if edit @toy is some(toy) { toy.squeeze(part, seconds: 3.0) }
}

pub fn drag(part: Part, to: Vec) {
  if edit @toy is some(toy) { toy.drag(part, to) }
}

pub fn perform(stunt: Stunt) {
  if edit @toy is some(toy) { toy.perform(stunt) }
}

pub fn is_banded(finger: Finger) -> Bool { @toy?.glove.finger(finger).is_banded else false }

pub fn set_band(finger: Finger, is_on: Bool) {
  claim if old @toy is some(before) {
    @toy is some(now) and now.glove.is_rebanded(before.glove, finger, is_on)
  }

  if edit @toy is some(toy) { toy.set_band(finger, is_on) }
}

pub fn toggle_cord() {
  if edit @toy is some(toy) { toy.toggle_cord() }
}

pub fn start_over() {
  @workbench = Bench()
  @toy = none
  @commotion = Commotion()
}
