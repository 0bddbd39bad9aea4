// Each finger's coats and width, just beyond its tip, on a glove that's waiting for a call.
import ../rules/mold { Finger }
import ../world/plane { vec }
import ../world/pose { Pose }
import ../world/puzzle { Puzzle }
import ./skin { white }
import ./strokes { Pen, box, words }

const size = vec(56, 32)

// The three longest fingers end close together, so their labels fan out.
table shift(finger: Finger) -> plane.Vec {
  :thumb  => vec(-42, 20)
  :index  => vec(-22, 34)
  :middle => vec(0, 36)
  :ring   => vec(22, 34)
  :little => vec(42, 18)
}

pub fn paint(pen: Pen, hand: Pose, puzzle: Puzzle) {
  for finger in Finger.all {
    center = hand.bulb(finger).center + shift(finger)
    coats = puzzle.coats[Int(finger)].with_noun("coat", "coats")
    box(pen, center - size * 0.5, size, "#06313a", rounding: 6.0)
    words(pen, coats, center - vec(0, 7), 12.5, white(1.0))
    words(pen, "{finger.width} mm", center + vec(0, 8), 12.5, white(0.8))
  }
}
