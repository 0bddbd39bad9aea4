// One of the game's gloves, and the squeeze that finds out which of its fingers goes first. A trial
// is never told what was called or what the figures say, so neither can steer its water.
import ../rules/mold { Finger }
import ./blob { tick }
import ./puzzle { Puzzle }
import ./toy { Move, Toy }

// A new glove is left for six seconds before it's shown, so that it hangs still. They're counted
// in whole ticks, which leaves the toy no part of one to spend later.
const settling_ticks = 3600

// `first` is the first finger to have ballooned.
pub type Phase = hanging | squeezing(first: Finger?) | done(first: Finger)

pub type Trial {
  pub readonly toy: Toy,
  pub readonly phase: Phase = :hanging,
  unspent_time: F64 = 0.0,
}
  // The glove is never untied, and the rules for its water and bands are those of any other.
  claim @toy.glove.wrist == :knotted(14_000)
  claim every method except [set_band] { @toy.glove.keeps_the_bands_of(old @toy.glove) }
  claim every method { @toy.glove.has_the_rubber_of(old @toy.glove) }
  claim every pub method except [advance, set_band] { @toy.glove == old @toy.glove }
  // Until the squeeze is over, a player can do nothing to it.
  claim every pub method except [start, advance] {
    if old @phase is not :done(_) { identical(self, old self) }
  }
  // Once a finger has gone first, no other takes its place.
  claim every method {
    if old @first() is some(finger) { @first() == finger }
  }
  claim every method {
    if old @phase is :done(_) { @phase == old @phase }
  }

pub fn Trial.new(puzzle: Puzzle) -> Trial {
  claim result.phase == :hanging
  claim every finger: Finger {
    result.toy.glove.finger(finger).is_banded == (puzzle.band == finger)
  }

  claim result.toy.glove.has_the_rubber_of(puzzle.filled())

  var toy = Toy(puzzle.filled())
  toy.knot()
  for _ in 0..settling_ticks {
    invariant toy.glove.fingers.all(finger => not finger.is_banded)

    toy.advance(tick)
  }

  if puzzle.band is some(finger) { toy.set_band(finger, true) }
  Trial { toy }
}

fn Trial.first(self) -> Finger? {
  match @phase {
    :hanging => none
    :squeezing(first) => first
    :done(first) => first
  }
}

pub fn Trial.answer(self) -> Finger? {
  if @phase is :done(first) { first } else { none }
}

pub fn Trial.start(edit self) {
  if @phase != :hanging { return }
  @toy.squeeze(:palm, seconds: toy.button_squeeze_seconds)
  @phase = :squeezing(none)
}

pub fn Trial.handle(edit self, move: Move) {
  if @phase is :done(_) { @toy.handle(move) }
}

pub fn Trial.set_band(edit self, finger: Finger, is_on: Bool) {
  claim if old @phase is :done(_) { @toy.glove.is_rebanded(old @toy.glove, finger, is_on) }

  if @phase is :done(_) { @toy.set_band(finger, is_on) }
}

pub fn Trial.advance(edit self, seconds: F64) {
  // No time passes for a glove that's waiting, so it doesn't matter when the call comes.
  claim if old @phase == :hanging { identical(self, old self) } else { @phase != :hanging }
  claim never panics

  if @phase == :hanging { return }

  // The fingers are looked at after every tick, since two could balloon in one frame.
  @unspent_time += seconds
  while @unspent_time >= tick {
    @unspent_time -= tick
    @step()
  }
}

fn Trial.step(edit self) {
  // A finger is named in the very tick that there's a balloon, and it is one.
  claim if old @phase == :squeezing(none) {
    match @first() {
      some(first) => @toy.glove.finger(first).is_ballooned()
      none => every finger: Finger { not @toy.glove.finger(finger).is_ballooned() }
    }
  }

  // It only watches. The glove moves just as the player's own would.
  claim identical(@toy, ticked(old @toy))

  @toy.advance(tick)
  match @phase {
    :squeezing(none) => @phase = :squeezing(@fullest_balloon())
    :squeezing(some(first)) if @toy.seconds_left_alone() > 0.0 => @phase = :done(first)
    else => {}
  }
}

fn Trial.fullest_balloon(self) -> Finger? {
  @toy.glove.balloons().max_by(finger => @toy.glove.finger(finger).fullness())
}

// A claim can't call a method that edits, so this runs it on a copy.
fn ticked(take toy: Toy) -> Toy {
  toy.advance(tick)
  toy
}
