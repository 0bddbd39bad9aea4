// A player who does just what a trick's hint says, and takes half a second to react.
import ../rules/chamber { brim }
import ../rules/mold { Finger }
import ../samples { dipped, hung }
import ./toy { Toy }
import ./tricks { Trick }

// Time is counted in hundredths of a second.
const moment = 0.01
const half_a_second = 50

// Keeps squeezing the palm, and bands each finger half a second after it balloons.
fn squeeze_and_band(take toy: Toy, trick: Trick) -> Bool {
  var swollen_for = [0; 5]
  toy.squeeze(:palm)
  for _ in 0..1500 {
    toy.advance(moment)
    if trick.is_shown_by(toy) { return true }
    for i, finger in Finger.all {
      if swollen_for[i] == half_a_second { toy.set_band(finger, true) }
      if swollen_for[i] > 0 or toy.glove.finger(finger).is_ballooned() { swollen_for[i] += 1 }
    }
  }

  false
}

test "the hint for three at once works with half a second to put on each band" {
  expect Trick.trio.hint == "Fill to the brim, and band each finger just as it swells."
  expect squeeze_and_band(hung(dipped(List.filled(6, each(3..=5))), brim), :trio)
}
