// Things for a player to try with a knotted glove.
import ./duck
import ./toy { Toy }

// The last two hints name a glove, since on others the first balloons can take too much water.
pub table Trick | label: Str          | hint: Str {
  leave         | "Leave a balloon"   | "Squeeze the palm until a finger swells, and let go."
  seal          | "Band a balloon"    | "Put a band on a finger while it's swollen."
  duck          | "Squeak the duck"   | "Pull the glove aside and swing it down hard."
  little        | "Balloon the pinky" | "Narrow is strong. Soap it on the mold, or band the rest."
  pair          | "Two at once"       | "Fill a glove of up to four coats to the brim, band a finger as it swells, and keep squeezing."
  trio          | "Three at once"     | "On a new glove, dip once, soap the index and little fingers, and dip again. Fill to the brim, keep squeezing the palm, and band each finger as it swells."
}

pub fn Trick.is_shown_by(self, toy: Toy) -> Bool {
  if not toy.glove.is_knotted() { return false }
  balloons = toy.glove.balloons()
  banded = balloons.count(finger => toy.glove.finger(finger).is_banded)
  match self {
    :leave => banded < balloons.size and toy.seconds_left_alone() > 1.5
    :seal => banded > 0
    :duck => duck.is_knocked(toy.duck)
    :little => balloons.has(:little)
    :pair => balloons.size >= 2
    :trio => balloons.size >= 3
  }
}
