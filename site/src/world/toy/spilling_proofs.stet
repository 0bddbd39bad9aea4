// What's proved of spilling.
part of toy

// Spilling neither stops nor stalls while there's water that no band seals. Each tick spills five
// drops of the palm's, and leaves five there for the next, or else all that's left.
pub proof fn spilling_goes_on(toy: Toy) {
  require toy.faucet.pouring == :spilling and not toy.glove.is_knotted() and toy.hold is :free
  require after_faucet(toy).faucet.swing >= 1.0

  spec after = stepped(toy)
  claim if unsealed(toy.glove) > 0 { after.faucet.pouring == :spilling }
  claim after.glove.water() == toy.glove.water() - min(toy.glove.palm.water, 5)
  claim after.glove.palm.water >= min(unsealed(after.glove), 5)

  if after.faucet.pouring == :spilling {
    spilling_is_steady(toy, :thumb)
    spilling_is_steady(toy, :index)
    spilling_is_steady(toy, :middle)
    spilling_is_steady(toy, :ring)
    spilling_is_steady(toy, :little)
  }
}

// While the glove is spilled, no finger swells, and none loses more than five drops in a tick.
pub proof fn spilling_is_steady(toy: Toy, finger: Finger) {
  require stepped(toy).faucet.pouring == :spilling and toy.hold is :free

  spec before = toy.glove.finger(finger)
  claim gain(toy, finger) <= 0 and if before.pressure() <= 100_000 { gain(toy, finger) >= -5 }
  claim if after_faucet(toy).glove.palm.water < 5 and not before.is_banded {
    gain(toy, finger) <= -min(before.water, 5)
  }

  spec ready = after_hands(after_faucet(toy))
  a_tick_follows_the_law(toy, finger)
  pace.spilling_drains_steadily(ready.glove.palm, before, ready.squeeze_and_weight(finger))
}

spec fn unsealed(glove: Glove) -> Int {
  glove.water() - glove.fingers.sum(finger => if finger.is_banded { finger.water } else { 0 })
}
