// The water inside one part of the glove. The pen is already clipped to that part.
import browser
import ../rules/mold { Finger, Part }
import ../world/body { fill_ratio }
import ../world/outline
import ../world/plane { Vec, mix, vec }
import ../world/pose { Pose }
import ../world/toy { Toy }
import ./skin { white }
import ./strokes { Pen, curve, disk, fade, scatter, stroke, trace_curve }

pub fn paint(pen: Pen, toy: Toy, hand: Pose, part: Part, time: F64) {
  if toy.glove.chamber(part).water == 0 { return }
  match part {
    :palm => paint_palm(pen, toy, hand, time)
    :finger(finger) => paint_finger(pen, toy, hand, finger, time)
  }
}

// All the water shares one gradient, so that no seams show between the parts.
fn flood(pen: Pen, hand: Pose) {
  center = hand.palm.center
  pen.fill_style = fade(pen, center - vec(30, 70), "#b5f0fb", center + vec(40, 190), "#2aa5ec")
  pen.fill()
}

// The top of the water in the palm, which tips as the glove swings.
fn palm_surface(toy: Toy, hand: Pose, time: F64) -> List<Vec> {
  // A knotted palm caves in, so the same water stands higher in it.
  depth = fill_ratio(toy.glove.palm) * if toy.glove.is_knotted() { 5.0 } else { 1.0 }
  level = hand.palm.radii.y * mix(1.0, -0.85, depth)
  slope = -toy.body.felt_gravity.x.clamp(-0.7, 0.7)
  List.filled_by(41, i => {
    x = F64(i - 20) * 10.0
    hand.palm.center + vec(x, level + slope * x + 1.4 * (x / 9.0 + time * 6.0).sin())
  })
}

fn paint_palm(pen: Pen, toy: Toy, hand: Pose, time: F64) {
  surface = palm_surface(toy, hand, time)
  pen.begin_path()
  trace_curve(pen, surface)
  pen.line_to(hand.palm.center.x + 200.0, hand.palm.center.y + 200.0)
  pen.line_to(hand.palm.center.x - 200.0, hand.palm.center.y + 200.0)
  flood(pen, hand)
  curve(pen, surface, 2.0, white(0.8))
  if fill_ratio(toy.glove.palm) > 0.85 {
    paint_bubbles(pen, hand.palm.center, hand.palm.radii.x * 0.8, time)
  }
}

// A finger fills from its tip, so a slack one has dry points at both ends of its outline.
fn paint_finger(pen: Pen, toy: Toy, hand: Pose, finger: Finger, time: F64) {
  chamber = toy.glove.finger(finger)
  edge = outline.of_finger(hand, finger)
  dry = ((1.0 - fill_ratio(chamber)) * 11.0).to_int_clamped(0, 11)
  pen.begin_path()
  trace_curve(pen, edge[dry..edge.size - dry])
  if dry == 0 { pen.line_to(hand.palm.center.x, hand.palm.center.y) }
  flood(pen, hand)
  bulb = hand.bulb(finger)
  if chamber.is_ballooned() { paint_bubbles(pen, bulb.center, bulb.radius * 0.85, time) }
}

fn paint_bubbles(pen: Pen, center: Vec, radius: F64, time: F64) {
  for i in 1..=7 {
    age = (time * mix(0.12, 0.3, scatter(i)) + scatter(i + 20)).floor_mod(1.0)
    opacity = 3.0 * age * (1.0 - age)
    offset = vec(scatter(i + 40) * 1.2 - 0.6 + 0.04 * (age * 14.0).sin(), 0.7 - 1.4 * age)
    disk(pen, center + offset * radius, mix(1.0, 3.0, scatter(i)), white(opacity * 0.3))
    stroke(pen, 0.7, white(opacity))
  }
}
