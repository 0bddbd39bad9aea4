// The first scene: the mold over its vat.
import browser
import ../rules/mold { Coats, Part }
import ../world/bench { Bench, latex_level }
import ../world/outline
import ../world/plane { Vec, center_line, counter_top, turn, vec }
import ../world/pose { Pose }
import ./kitchen
import ./skin { Latex, Tint, white }
import ./strokes { Pen, box, disk, fade, oval, scatter, stroke, words }

const porcelain = Tint { hue: 215.0, saturation: 18.0, lightness: 95.0 }
const vat_left = 140.0
const vat_width = 264.0
const vat_rim = latex_level - 16.0

pub fn paint(pen: Pen, bench: Bench, latex: Latex, time: F64) {
  hand = bench.pose()
  kitchen.paint_wall(pen)
  box(pen, vec(vat_left + 13.0, vat_rim + 10.0), vec(vat_width, 220), kitchen.shade, rounding: 8.0)
  skin.paint_shadow(pen, hand)
  skin.paint(pen, hand, part => coated(latex, bench.mold.coats(part)), (_, _) => {})
  paint_handle(pen, hand.cuff)
  paint_drips(pen, bench, latex, time)
  for part in mold.parts {
    if bench.is_soaped(part) { paint_suds(pen, hand, part, time) }
  }

  paint_vat(pen, latex, 0.7 + 3.0 * bench.wetness, time)
  for part in mold.parts { paint_count(pen, hand.center(part), bench.mold.coats(part)) }
  if bench.is_at_rest() and not bench.mold.is_covered() {
    words(pen, "↓ Drag the hand in", vec(vat_left + vat_width / 2.0, 350), 17.0, "#06313a")
  }

  kitchen.paint_counter(pen)
}

// The bare mold lifts away and the vat sinks, as `peeled` goes from 0 to 1.
pub fn paint_leaving(pen: Pen, latex: Latex, peeled: F64, time: F64) {
  hand = pose.at_rest(vec(center_line, bench.raised - 260.0 * peeled.powi(2)), 0.0)
  skin.paint(pen, hand, _ => porcelain, (_, _) => {})
  paint_handle(pen, hand.cuff)
  pen.save()
  pen.translate(0, 260.0 * peeled)
  paint_vat(pen, latex, 3.0, time)
  pen.restore()
}

fn coated(latex: Latex, coats: Coats) -> Tint {
  if coats == 0 { porcelain } else { latex.tint(F64(mold.thickness(coats))) }
}

fn paint_handle(pen: Pen, cuff: Vec) {
  box(pen, vec(center_line - 6.0, 0), vec(12, cuff.y - 10.0), "#9fb2b8")
  box(pen, vec(center_line - 4.0, 0), vec(3, cuff.y - 10.0), "#e6f0f2")
  box(pen, cuff + vec(-37, -17), vec(74, 19), "#b9844f", rounding: 6.0)
  box(pen, cuff + vec(-32, -14), vec(64, 3), "#dcae76", rounding: 2.0)
}

fn paint_count(pen: Pen, center: Vec, coats: Coats) {
  if coats == 0 { return }
  disk(pen, center, 7.5, "rgb(10 50 58 / 0.85)")
  words(pen, "{coats}", center + vec(0, 0.5), 10.0, "white")
}

fn paint_suds(pen: Pen, hand: Pose, part: Part, time: F64) {
  for i in 0..if part == :palm { 60 } else { 22 } {
    seed = part.number() * 200 + i * 3
    (center, spread) = match part {
      :palm => (hand.palm.center, 36.0 * scatter(seed).sqrt())
      :finger(finger) => (outline.section(hand, finger, 0.2 + F64(i) / 25.0).center, 6.5)
    }

    radius = 3.0 + 3.5 * scatter(seed + 1) + 0.4 * (time * 3.0 + F64(i)).sin()
    disk(pen, center + turn(vec(spread, 0), F64(i) * 2.4), radius, "rgb(240 250 255 / 0.92)")
    stroke(pen, 0.6, "#8fc3e0")
  }
}

fn paint_drips(pen: Pen, bench: Bench, latex: Latex, time: F64) {
  for finger in mold.Finger.all {
    if bench.mold.coats(:finger(finger)) == 0 { continue }
    bulb = bench.pose().bulb(finger)
    fall = (time * 1.5 + scatter(Int(finger) + 1)).floor_mod(1.0).powi(3) * 110.0
    drip = bulb.center + vec(0, bulb.radius + fall)
    if drip.y < latex_level {
      oval(pen, drip, vec(3, 4.5) * bench.wetness, latex.tint(140.0).css())
    }
  }
}

// The vat is glass, and the mold shows dimly through the latex.
fn paint_vat(pen: Pen, latex: Latex, swell: F64, time: F64) {
  pen.save()
  box(
    pen,
    vec(vat_left, vat_rim),
    vec(vat_width, counter_top - vat_rim),
    white(0.14),
    rounding: 14.0,
  )
  stroke(pen, 5.0, white(0.55))
  pen.clip()
  pen.begin_path()
  pen.move_to(vat_left, counter_top)
  for step in 0..=44 {
    x = vat_left + vat_width * F64(step) / 44.0
    pen.line_to(x, latex_level + swell * ((x - center_line).abs() / 14.0 - time * 4.0).sin())
  }

  pen.line_to(vat_left + vat_width, counter_top)
  (top, bottom) = (latex.tint(130.0).css(opacity: 0.86), latex.tint(200.0).css(opacity: 0.9))
  pen.fill_style = fade(pen, vec(0, latex_level), top, vec(0, counter_top), bottom)
  pen.fill()
  pen.restore()
  box(pen, vec(vat_left + 12.0, vat_rim + 30.0), vec(7, 140), white(0.4), rounding: 4.0)
  box(pen, vec(vat_left - 8.0, vat_rim - 4.0), vec(vat_width + 16.0, 8), white(0.6), rounding: 4.0)
  for mark in 0..6 {
    box(pen, vec(vat_left + vat_width - 30.0, F64(300 + mark * 24)), vec(18, 2), white(0.55))
  }
}
