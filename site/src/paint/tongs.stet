// The kitchen tongs that squeeze a part. Their arms pass behind the glove, and their pads in front.
import browser
import ../rules/mold { Part }
import ../world/outline { Section }
import ../world/plane { Vec, progress, vec }
import ../world/pose { Pose }
import ./faucet { paint_steel }
import ./strokes { Pen, curve, stroke }

fn waist(hand: Pose, part: Part) -> Section {
  match part {
    :palm => {
      center = hand.palm.place(vec(0, -0.3))
      Section { center, across: hand.palm.place(vec(-1, -0.3)) - center }
    }
    :finger(finger) => outline.section(hand, finger, 0.75)
  }
}

// Calls `paint` for each jaw, with its place and the directions away from the glove and up it.
fn each_jaw(pen: Pen, hand: Pose, part: Part, pinch: F64, paint: fn(Vec, Vec, Vec)) {
  if pinch < 0.1 { return }
  cut = waist(hand, part)
  left = cut.across.normalize_or_zero()
  pen.global_alpha = progress(pinch, 0.1, 0.25)
  for side in [-1.0, 1.0] {
    paint(cut.center + (cut.across + left * 7.0) * side, left * side, left.perpendicular())
  }

  pen.global_alpha = 1
}

pub fn paint_arms(pen: Pen, hand: Pose, part: Part, pinch: F64) {
  each_jaw(pen, hand, part, pinch, (jaw, outward, up) => {
    // They reach the palm from above, and a finger from beyond its tip.
    length = up * if part == :palm { 165.0 } else { -140.0 }
    hinge = waist(hand, part).center + length
    paint_steel(pen, [jaw, jaw + outward * 42.0 + length * 0.2, hinge], 8.0)
  })
}

pub fn paint_pads(pen: Pen, hand: Pose, part: Part, pinch: F64) {
  each_jaw(pen, hand, part, pinch, (jaw, _, up) => {
    curve(pen, [jaw - up * 5.0, jaw + up * 5.0], 20.0, "#8f1d1d")
    stroke(pen, 17.5, "#ef4b43")
    stroke(pen, 4.0, "#ff9088")
  })
}
