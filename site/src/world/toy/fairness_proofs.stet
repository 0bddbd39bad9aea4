// The proofs that there's no favorite finger.
part of toy

// A squeeze that bears on a finger, which is either on the palm or on the finger itself.
spec data Squeeze { is_on_palm: Bool, effort: Effort, seconds_held: F64, ends_after: F64? }

// Evening out and spilling each hold a finger to a pace. For that they have to feel how much water
// it and the palm have, and how hard they push back.
spec data Pacing { palm: Chamber, finger: Chamber, seconds_evened: F64?, is_spilled: Bool }

// All that the push on a finger may depend on. Its measurements would give away which it is, so
// nothing but evening out and spilling gets them.
spec data Load { offset_from_palm: Vec, felt_gravity: Vec, squeeze: Squeeze?, pacing: Pacing? }

// All that a finger's water may depend on. Nothing here says which finger it is.
spec data Situation {
  finger: Chamber,
  palm: Chamber,
  load: Load,
  // These decide what the faucet does to the palm.
  wrist: glove.Wrist,
  water: Int,
  loose_water: Int,
  faucet: Faucet,
  peeled: F64,
}

spec fn Toy.situation(self, finger: Finger) -> Situation {
  Situation {
    finger: @glove.fingers[Int(finger)],
    palm: @glove.palm,
    load: @load(finger),
    wrist: @glove.wrist,
    water: @glove.water(),
    loose_water: @glove.loose_water(),
    faucet: @faucet,
    peeled: @peeled,
  }
}

spec fn Toy.load(self, finger: Finger) -> Load {
  Load {
    offset_from_palm: @body.bulbs[Int(finger)].position - @body.palm.position,
    felt_gravity: @body.felt_gravity,
    squeeze: @squeeze_felt_by(finger),
    pacing: @pacing_felt_by(finger),
  }
}

spec fn Toy.pacing_felt_by(self, finger: Finger) -> Pacing? {
  seconds_evened = if @hold is :evening_out { some(@seconds_held) } else { none }
  is_spilled = @faucet.pouring == :spilling
  if seconds_evened is none and not is_spilled { return none }
  Pacing { palm: @glove.palm, finger: @glove.fingers[Int(finger)], seconds_evened, is_spilled }
}

spec fn Toy.squeeze_felt_by(self, finger: Finger) -> Squeeze? {
  :squeezing(grip, ends_after) = @hold else return none
  is_on_palm = grip.part == :palm
  if not is_on_palm and grip.part != :finger(finger) { return none }
  Squeeze { is_on_palm, effort: grip.effort(), seconds_held: @seconds_held, ends_after }
}

// Any two fingers in the same situation, on one toy or two, have the same water a tick later.
pub proof fn has_no_favorite_finger(one: Toy, here: Finger, other: Toy, there: Finger) {
  require identical(one.situation(here), other.situation(there))
  claim stepped(one).glove.fingers[Int(here)] == stepped(other).glove.fingers[Int(there)]

  the_faucet_is_fair(one, here, other, there)
  the_tongs_are_fair(after_faucet(one), here, after_faucet(other), there)
  the_pushes_are_fair(after_hands(after_faucet(one)), here, after_hands(after_faucet(other)), there)
  a_tick_follows_the_law(one, here)
  a_tick_follows_the_law(other, there)
}

proof fn the_faucet_is_fair(one: Toy, here: Finger, other: Toy, there: Finger) {
  require identical(one.situation(here), other.situation(there))
  claim identical(after_faucet(one).situation(here), after_faucet(other).situation(there))
}

proof fn the_tongs_are_fair(one: Toy, here: Finger, other: Toy, there: Finger) {
  require identical(one.situation(here), other.situation(there))
  claim identical(after_hands(one).situation(here), after_hands(other).situation(there))
}

// Two fingers under the same load get the same push. Unless they're being evened out or spilled,
// that's so whatever their rubber and their water.
pub proof fn the_pushes_are_fair(one: Toy, here: Finger, other: Toy, there: Finger) {
  require identical(one.load(here), other.load(there))
  claim one.push_on(here) == other.push_on(there)
}

// No two fingers of a real glove have the same measurements, so this compares any two. In each
// tick, the one that's under more pressure gains at least as much, unless the other has run dry.
pub proof fn only_pressure_decides(toy: Toy, ahead: Finger, behind: Finger) {
  require not toy.glove.finger(ahead).is_banded and not toy.glove.finger(behind).is_banded
  require net_push(toy, ahead) >= net_push(toy, behind)
  claim gain(toy, ahead) >= gain(toy, behind) or stepped(toy).glove.finger(behind).water == 0

  spec ready = after_hands(after_faucet(toy))
  a_tick_follows_the_law(toy, ahead)
  a_tick_follows_the_law(toy, behind)
  chamber.only_pressure_decides(
    ready.glove.palm,
    toy.glove.finger(ahead),
    ready.push_on(ahead),
    toy.glove.finger(behind),
    ready.push_on(behind),
  )
}

// The push on a finger in the coming tick, less what its own rubber pushes back.
spec fn net_push(toy: Toy, finger: Finger) -> Int {
  after_hands(after_faucet(toy)).push_on(finger) - toy.glove.finger(finger).pressure()
}
