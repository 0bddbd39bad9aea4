// Rubber bands: on their peg, on the way to a finger, and around one.
import browser
import ../rules/mold { Finger }
import ../world/outline
import ../world/plane { Vec, turn, vec }
import ../world/pose { Pose }
import ./skin { white }
import ./strokes { Pen, curve, disk, oval, stroke, words }

// This is the middle of the bunch that hangs on the wall.
pub const peg = vec(64, 92)

pub fn paint_peg(pen: Pen) {
  nail = peg - vec(0, 22)
  for lean in [-0.4, 0.35, 0.0] { paint_loop(pen, nail + turn(vec(0, 21), lean), lean) }
  disk(pen, nail, 5.0, "#b9cbd1")
  words(pen, "bands", peg + vec(0, 42), 12.0, white(0.8))
}

pub fn paint_carried(pen: Pen, hand: Pose, place: Vec) {
  if outline.part_at(hand, place) is some(:finger(finger)) {
    curve(pen, outline.of_finger(hand, finger), 3.0, white(1.0))
  }

  paint_loop(pen, place, 1.3)
}

pub fn paint_worn(pen: Pen, hand: Pose) {
  for finger in Finger.all {
    if not hand.bulb(finger).is_banded { continue }
    cut = outline.section(hand, finger, outline.band_place)
    left = cut.across.normalize_or_zero()
    for wrap in [-1.8, 1.8] {
      center = cut.center + left.perpendicular() * wrap
      pen.begin_path()
      strokes.trace_curve(pen, [center + cut.across + left * 2.0, center - cut.across - left * 2.0])
      stroke_rubber(pen)
    }
  }
}

fn paint_loop(pen: Pen, center: Vec, angle: F64) {
  oval(pen, center, vec(11, 26), "transparent", angle: angle)
  stroke_rubber(pen)
}

fn stroke_rubber(pen: Pen) {
  stroke(pen, 5.0, "#8f1d1d")
  stroke(pen, 3.4, "#ff5a52")
}
