// Keeps the player's glove. Only this file can change `toy`, and no pub function here takes a Toy
// or a Glove, so no other file can put back an earlier copy. app.stet says who may discard it.
//
// Each function claims what becomes of the toy. For something new that a player can do, add a Move,
// which the claim on `handle` then covers.
//
// The glove waits while a game is on, so every pub function here, and any new one, begins with
// `proved require referee.game is none`. Only workshop.stet calls them.
import ../rules/glove { Glove }
import ../rules/mold { Finger, Mold }
import ../world/toy { Move, Toy }
import ./referee

// This is none until a glove has been peeled off the mold.
pub var toy: Toy? = none

pub fn handle(move: Move) {
  proved require referee.game is none
  claim @toy?.glove == old @toy?.glove

  if edit @toy is some(toy) { toy.handle(move) }
}

pub fn advance(seconds: F64) {
  proved require referee.game is none
  claim (@toy is none) == (old @toy is none)
  claim if old @toy is some(before) {
    @toy is some(now)
      and now.glove.keeps_the_knot_of(before.glove)
      and now.glove.keeps_the_bands_of(before.glove)
      and now.glove.has_the_rubber_of(before.glove)
  }

  // Nor is it an earlier copy that happens to have the same knot and bands.
  claim if old @toy is some(before) { @toy?.glove == advanced(before, seconds).glove }

  if edit @toy is some(toy) { toy.advance(seconds) }
}

// A claim can't call a method that edits, so this runs it on a copy.
fn advanced(take toy: Toy, seconds: F64) -> Toy {
  toy.advance(seconds)
  toy
}

pub fn knot() {
  proved require referee.game is none
  claim (@toy is none) == (old @toy is none)
  claim if old @toy is some(before) {
    @toy is some(now) and now.glove.is_retied(before.glove, :knotted(before.glove.water()))
  }

  if edit @toy is some(toy) { toy.knot() }
}

pub fn untie() {
  proved require referee.game is none
  claim (@toy is none) == (old @toy is none)
  claim if old @toy is some(before) {
    @toy is some(now) and now.glove.is_retied(before.glove, :open)
  }

  if edit @toy is some(toy) { toy.untie() }
}

pub fn set_band(finger: Finger, is_on: Bool) {
  proved require referee.game is none
  claim (@toy is none) == (old @toy is none)
  claim if old @toy is some(before) {
    @toy is some(now) and now.glove.is_rebanded(before.glove, finger, is_on)
  }

  if edit @toy is some(toy) { toy.set_band(finger, is_on) }
}

pub fn peel(form: Mold) {
  proved require referee.game is none
  claim @toy?.glove == if old @toy is none { glove.peel(form) } else { old @toy?.glove }

  if @toy is none and glove.peel(form) is some(empty) { @toy = Toy(empty) }
}

pub fn take_ready_made() {
  proved require referee.game is none
  claim if old @toy is none {
    @toy is some(now) and ready_made returned now.glove
  } else {
    @toy?.glove == old @toy?.glove
  }

  if @toy is none { @toy = Toy(ready_made()) }
}

// A filled glove whose parts were dipped at random.
fn ready_made() -> Glove {
  claim result.wrist == :knotted(14_000)
  claim every finger in result.fingers { finger.water == 0 and not finger.is_banded }

  var made = glove.filled(mold.parts.map(_ => 2 + Random.below(3)))
  made.knot()
  made
}

pub fn discard() {
  proved require referee.game is none
  claim @toy is none

  @toy = none
}
