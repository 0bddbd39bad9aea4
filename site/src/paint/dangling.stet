// The scene once there's a glove, first under the faucet and then on its cord.
import browser
import ../rules/mold { Part }
import ../world/body { fill_ratio }
import ../world/plane { Vec, distance, turn, vec }
import ../world/pose { Pose }
import ../world/supports { cord_length, hook }
import ../world/toy { Toy }
import ./bands
import ./dipping
import ./duck
import ./faucet
import ./kitchen
import ./skin { Latex, Tint, white }
import ./strokes { Pen, box, curve, oval, stroke }
import ./tongs
import ./water

const cord_color = "#f4e6c8"

pub fn paint(pen: Pen, toy: Toy, latex: Latex, carried_band: Vec?, time: F64) {
  hand = toy.pose()
  kitchen.paint_wall(pen)
  if toy.glove.is_knotted() { bands.paint_peg(pen) }
  skin.paint_shadow(pen, hand)
  if toy.peeled < 1.0 { dipping.paint_leaving(pen, latex, toy.peeled, time) }
  faucet.paint_stream(pen, toy, time)
  for part in mold.parts { tongs.paint_arms(pen, hand, part, toy.pinch(part)) }
  paint_glove(pen, toy, hand, latex, time)
  bands.paint_worn(pen, hand)
  duck.paint(pen, toy.duck)
  for part in mold.parts { tongs.paint_pads(pen, hand, part, toy.pinch(part)) }
  if toy.faucet.swing > 0.0 { faucet.paint(pen, toy) }
  kitchen.paint_counter(pen)
  if carried_band is some(place) { bands.paint_carried(pen, hand, place) }
}

fn paint_glove(pen: Pen, toy: Toy, hand: Pose, latex: Latex, time: F64) {
  bunched = latex.tint(170.0)
  if toy.glove.is_knotted() and toy.is_hung { paint_cord(pen, hand) }
  skin.paint(
    pen,
    hand,
    part => latex.tint(wall_microns(toy, part)),
    (part, edges) => {
      water.paint(pen, toy, hand, part, time)
      paint_wall(pen, edges, wall_microns(toy, part), latex)
    },
  )

  if toy.glove.is_knotted() {
    paint_knot(pen, hand, bunched)
  } else {
    paint_cuff(pen, hand, bunched)
    if toy.peeled == 1.0 { paint_clothespins(pen, hand) }
  }
}

// Rubber thins as it stretches.
fn wall_microns(toy: Toy, part: Part) -> F64 {
  chamber = toy.glove.chamber(part)
  F64(chamber.thickness) / max(fill_ratio(chamber), 1.0).pow(0.1)
}

// A wall is drawn far thicker than life, so that the thin parts can be told from the thick.
fn paint_wall(pen: Pen, edges: [List<Vec>], microns: F64, latex: Latex) {
  skin.trace_edges(pen, edges)
  stroke(pen, microns * 0.06 + 3.0, latex.tint(microns).css(opacity: 0.3))
  stroke(pen, microns * 0.06, latex.tint(microns).css())
}

fn paint_cord(pen: Pen, hand: Pose) {
  stretch = max(distance(hook, hand.cuff) / cord_length, 1.0)
  curve(pen, [hook, hand.cuff], 4.5 / stretch.sqrt(), cord_color)
}

fn paint_knot(pen: Pen, hand: Pose, tint: Tint) {
  pen.save()
  pen.translate(hand.cuff.x, hand.cuff.y)
  pen.rotate(hand.palm.angle)
  for lean in [-0.55, 0.65, 0.05] {
    oval(pen, turn(vec(0, -13), lean), vec(5.5, 12), tint.css(), angle: lean)
    stroke(pen, 1.0, tint.shadow().css())
  }

  oval(pen, vec(0, 1), vec(11, 8), tint.css(), angle: -0.3)
  stroke(pen, 1.2, tint.shadow().css())
  curve(pen, [vec(-3, -6), vec(4, -1), vec(3, 8)], 1.2, tint.shadow().css())
  oval(pen, vec(-5, 0), vec(1.5, 3), white(0.7), angle: 0.5)
  pen.restore()
}

fn paint_cuff(pen: Pen, hand: Pose, tint: Tint) {
  across = turn(vec(hand.cuff_radius, 0), hand.palm.angle)
  curve(pen, [hand.cuff - across, hand.cuff + across], 9.0, tint.shadow().css())
  stroke(pen, 7.0, tint.css())
  stroke(pen, 1.5, white(0.4))
}

fn paint_clothespins(pen: Pen, hand: Pose) {
  for side in [-1.0, 1.0] {
    pin = hand.cuff + vec(side * 26.0, -20)
    curve(pen, [pin, vec(pin.x + side * 40.0, -5)], 1.5, cord_color)
    box(pen, pin + vec(-4, 0), vec(8, 31), "#dcae76", rounding: 2.0)
    stroke(pen, 0.8, "#8a5a2b")
    box(pen, pin + vec(-4, 12), vec(8, 2.5), "#6f8790")
  }
}
