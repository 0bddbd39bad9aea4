// Things for a player to try with a knotted glove.
import ./toy { Toy }

pub table Trick | label: Str          | hint: Str {
  leave         | "Leave a balloon"   | "Squeeze the palm until a finger swells, and let go."
  seal          | "Band a balloon"    | "Put a band on a finger while it's swollen."
  duck          | "Squeak the duck"   | "Pull the glove aside and swing it down hard."
  little        | "Balloon the pinky" | "Narrow is strong. Soap it on the mold, or band the rest."
  pair          | "Two at once"       | "Band a balloon while it's small, and keep squeezing."
  trio          | "Three at once"     | "Fill to the brim, and band each finger just as it swells."
}

pub fn Trick.is_shown_by(self, toy: Toy) -> Bool {
  if not toy.glove.is_knotted() { return false }
  balloons = toy.glove.balloons()
  banded = balloons.count(finger => toy.glove.finger(finger).is_banded)
  match self {
    :leave => banded < balloons.size and toy.seconds_left_alone() > 1.5
    :seal => banded > 0
    :duck => toy.is_duck_knocked()
    :little => balloons.has(:little)
    :pair => balloons.size >= 2
    :trio => balloons.size >= 3
  }
}
