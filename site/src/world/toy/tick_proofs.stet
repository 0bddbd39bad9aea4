// What the other proofs need to know about one tick.
part of toy

proof fn a_tick_follows_the_law(toy: Toy, finger: Finger) {
  spec ready = after_hands(after_faucet(toy))
  spec drops = chamber.inflow(ready.glove.palm, toy.glove.finger(finger), ready.push_on(finger))
  claim gain(toy, finger) == drops
}

spec fn gain(toy: Toy, finger: Finger) -> Int {
  stepped(toy).glove.finger(finger).water - toy.glove.finger(finger).water
}

// A claim can't call a method that edits, so these run a step, or a piece of one, on a copy.
fn stepped(take toy: Toy) -> Toy {
  toy.step()
  toy
}

fn after_faucet(take toy: Toy) -> Toy {
  toy.change_scenery()
  toy.run_faucet()
  toy
}

fn after_hands(take toy: Toy) -> Toy {
  toy.move_hands()
  toy
}
