// The water, and the rubber wall that it's seen through.
import browser
import ../rules/chamber { Chamber }
import ../rules/glove { Glove }
import ../rules/mold { Finger }
import ../world/body { fullness }
import ../world/figure { Figure }
import ../world/outline
import ../world/plane { Vec, mix, vec }
import ./skin { Latex, white }
import ./strokes { Pen, curve, disk, scatter, stroke, trace_curve }

// Rubber thins as it stretches.
pub fn wall_microns(part: Chamber) -> F64 {
  F64(part.thickness) / max(fullness(part), 1.0).pow(0.2)
}

pub fn paint(pen: Pen, hand: Figure, glove: Glove, latex: Latex, felt_gravity: Vec, time: F64) {
  pen.save()
  skin.trace_hand(pen, hand)
  pen.clip()
  if glove.palm.water > 0 {
    paint_palm(pen, hand, palm_surface(hand, glove.palm, felt_gravity, time), time)
  }

  for finger in Finger.all { paint_finger(pen, hand, finger, glove.finger(finger), time) }
  paint_wall(pen, outline.thumb_web(hand), glove.palm, latex)
  for side in [-1.0, 1.0] {
    paint_wall(pen, outline.palm_side(hand, side), glove.palm, latex)
  }

  for finger in Finger.all {
    paint_wall(pen, outline.of_finger(hand, finger), glove.finger(finger), latex)
  }

  pen.restore()
}

// All the water shares one gradient, and each piece is stroked too, so that no seams show.
fn flood(pen: Pen, hand: Figure, edge: [Vec]) {
  center = hand.palm.center
  depths = strokes.fade(pen, center - vec(30, 70), "#b5f0fb", center + vec(40, 190), "#2aa5ec")
  pen.fill_style = depths
  pen.stroke_style = depths
  pen.line_width = 4
  pen.begin_path()
  trace_curve(pen, edge)
  pen.close_path()
  pen.fill()
  pen.stroke()
}

// The top of the water in the palm, which tips as the glove swings.
fn palm_surface(hand: Figure, palm: Chamber, felt_gravity: Vec, time: F64) -> List<Vec> {
  level = hand.palm.radii.y * mix(1.0, -0.85, fullness(palm))
  slope = -felt_gravity.x.clamp(-0.7, 0.7)
  List.filled_by(21, i => {
    x = F64(i - 10) * 10.0
    hand.palm.center + vec(x, level + slope * x + 1.4 * (x / 9.0 + time * 6.0).sin())
  })
}

fn paint_palm(pen: Pen, hand: Figure, surface: [Vec], time: F64) {
  pen.save()
  pen.begin_path()
  trace_curve(pen, surface)
  pen.line_to(hand.palm.center.x + 100.0, hand.palm.center.y + 200.0)
  pen.line_to(hand.palm.center.x - 100.0, hand.palm.center.y + 200.0)
  pen.clip()
  flood(pen, hand, outline.of_palm(hand))
  pen.clip()
  curve(pen, surface, 4.0, white(0.8))
  paint_bubbles(pen, hand.palm.center, hand.palm.radii.x * 0.8, time)
  pen.restore()
}

// A finger fills from its tip, so a slack one has dry points at both ends of its outline.
fn paint_finger(pen: Pen, hand: Figure, finger: Finger, part: Chamber, time: F64) {
  if part.water == 0 { return }
  edge = outline.of_finger(hand, finger)
  dry = ((1.0 - fullness(part)) * 11.0).to_int_clamped(0, 11)
  flood(pen, hand, edge[dry..edge.size - dry])
  bulb = hand.bulb(finger)
  if part.is_ballooned() { paint_bubbles(pen, bulb.center, bulb.radius * 0.85, time) }
}

// A wall is drawn far thicker than life, but in proportion, so that the thin parts can be seen.
fn paint_wall(pen: Pen, edge: [Vec], part: Chamber, latex: Latex) {
  microns = wall_microns(part)
  tint = latex.tint(microns)
  curve(pen, edge, microns * 0.065, tint.css())
  for haze in [2.0, 5.0] { stroke(pen, microns * 0.065 + haze, tint.css(opacity: 0.22)) }
}

fn paint_bubbles(pen: Pen, center: Vec, radius: F64, time: F64) {
  for i in 1..=7 {
    age = (time * mix(0.12, 0.3, scatter(i)) + scatter(i + 20)).floor_mod(1.0)
    opacity = 3.0 * age * (1.0 - age)
    offset = vec(scatter(i + 40) * 1.2 - 0.6 + 0.04 * (age * 14.0).sin(), 0.7 - 1.4 * age)
    disk(pen, center + offset * radius, mix(1.0, 3.0, scatter(i)), white(opacity * 0.3))
    stroke(pen, 0.7, white(opacity))
  }
}
