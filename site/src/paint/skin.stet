// Paints a hand so that it looks round and glossy, whether it's the mold or the glove.
import browser
import ../rules/mold { Part }
import ../world/outline
import ../world/plane { Vec, progress, vec }
import ../world/pose { Pose }
import ./kitchen
import ./strokes { Pen, curve, fade, oval, stroke, trace_curve }

pub table Latex | label: Str | hue: F64 {
  yellow        | "Yellow"   | 50.0
  pink          | "Pink"     | 345.0
  violet        | "Violet"   | 280.0
  orange        | "Orange"   | 28.0
}

pub data Tint { hue: F64, saturation: F64, lightness: F64 }

pub fn Tint.css(self, opacity: F64 = 1.0) -> Text {
  "hsl({@hue} {@saturation}% {@lightness}% / {opacity.to_fixed(3)})"
}

pub fn Tint.shadow(self) -> Tint { Tint { ..self, hue: @hue - 14.0, lightness: 34.0 } }

// Thicker rubber is a deeper color.
pub fn Latex.tint(self, microns: F64) -> Tint {
  depth = progress(microns, 20.0, 220.0)
  Tint { hue: @hue + 4.0 - 16.0 * depth, saturation: 96.0, lightness: 86.0 - 40.0 * depth }
}

pub fn paint_shadow(pen: Pen, hand: Pose) {
  pen.begin_path()
  trace_curve(pen, outline.of_hand(hand).map(point => point + vec(13, 10)))
  pen.fill_style = kitchen.shade
  pen.fill()
}

// Paints the palm and then each finger, with the fattest in front. `paint_inside` can add to a part
// before it's shaded. It's given the part's edges, and can't paint outside them.
pub fn paint(pen: Pen, hand: Pose, tint: fn(Part) -> Tint, paint_inside: fn(Part, [List<Vec>])) {
  // Without this undercoat, the wall would show through the hairline between two parts.
  pen.begin_path()
  trace_curve(pen, outline.of_hand(hand))
  pen.fill_style = tint(:palm).css()
  pen.fill()

  fingers = hand.fingers_back_to_front()
  for part in [Part.palm] + fingers.map(finger => Part.finger(finger)) {
    (shape, edges) = shape_and_edges(hand, part)
    shadow = tint(part).shadow()
    pen.save()
    pen.begin_path()
    trace_curve(pen, shape)
    pen.fill_style = blend(pen, hand, part, tint(:palm), tint(part))
    pen.fill()

    // What's inside a finger reaches a little way into the palm, which hides the seam.
    if part is :finger(finger) {
      inside_palm = hand.palm.root(finger).mix(hand.palm.center, 0.15)
      pen.line_to(inside_palm.x, inside_palm.y)
    }

    pen.clip()
    paint_inside(part, edges)
    trace_edges(pen, edges)
    for width in [4.0, 7.0, 11.0, 15.0] { stroke(pen, width, shadow.css(opacity: 0.035)) }
    paint_highlight(pen, hand, part)
    pen.restore()
    trace_edges(pen, edges)
    stroke(pen, 1.4, shadow.css())
  }
}

// A part has no edge where it joins another.
fn shape_and_edges(hand: Pose, part: Part) -> (List<Vec>, List<List<Vec>>) {
  :finger(finger) = part else return (outline.of_palm(hand), outline.palm_edges(hand))
  edge = outline.of_finger(hand, finger)
  (edge, [edge])
}

pub fn trace_edges(pen: Pen, edges: [List<Vec>]) {
  pen.begin_path()
  for edge in edges { trace_curve(pen, edge) }
}

// A finger's color fades in from the palm's, so that the hand looks like one piece.
fn blend(pen: Pen, hand: Pose, part: Part, palm: Tint, own: Tint) -> CanvasGradient {
  root = if part is :finger(finger) { hand.palm.root(finger) } else { hand.cuff }
  fade(pen, root, palm.css(), root.mix(hand.center(part), 0.3), own.css())
}

fn paint_highlight(pen: Pen, hand: Pose, part: Part) {
  :finger(finger) = part else {
    paint_glint(pen, hand.palm.center, hand.palm.radii.x * (1.0 - 0.45 * hand.palm.pinch), 0.6)
    return
  }

  bulb = hand.bulb(finger)
  roundness = progress(bulb.radius, 16.0, 26.0)
  streak = [0.45, 0.65, 0.85, 1.0].map(along => {
    cut = outline.section(hand, finger, along)
    cut.center + vec(-0.3, -0.25) * cut.across.length()
  })

  curve(pen, streak, 3.0, white(0.6 * (1.0 - roundness)))
  paint_glint(pen, bulb.center, bulb.radius, 0.8 * roundness)
}

fn paint_glint(pen: Pen, center: Vec, radius: F64, strength: F64) {
  oval(pen, center + vec(-0.2, -0.16) * radius, vec(0.55, 0.62) * radius, white(strength * 0.16))
  oval(
    pen,
    center + vec(-0.5, -0.3) * radius,
    vec(0.09, 0.24) * radius,
    white(strength),
    angle: 0.5,
  )
  oval(pen, center + vec(-0.64, 0.08) * radius, vec(0.05, 0.07) * radius, white(strength))
}

pub fn white(opacity: F64) -> Text { "rgb(255 255 255 / {opacity.to_fixed(3)})" }
