// What's proved of evening a glove out.
part of toy

// However the glove is swinging, no finger balloons in a tick of evening out, and every balloon
// with no band shrinks. It loses just 9 drops, so it neither stalls nor jumps.
pub proof fn evening_out_only_shrinks_balloons(toy: Toy, finger: Finger) {
  require toy.hold is :evening_out and stepped(toy).hold is :evening_out

  spec before = toy.glove.finger(finger)
  claim if not before.is_ballooned() { not stepped(toy).glove.finger(finger).is_ballooned() }
  claim if before.is_ballooned() and not before.is_banded {
    gain(toy, finger) <= -9 and if before.pressure() <= 100_000 { gain(toy, finger) == -9 }
  }

  spec ready = after_hands(after_faucet(toy))
  prove ready.hold is :evening_out and ready.glove.finger(finger) == before
  prove stepped(toy).glove.finger(finger).room() == before.room()
  a_tick_follows_the_law(toy, finger)
  pace.evening_only_shrinks_balloons(ready.glove.palm, before, ready.squeeze_and_weight(finger))
}
