// Paints a figure so that it looks round and glossy, whether it's the mold or the glove.
import browser
import ../rules/mold { Finger, Part }
import ../world/figure { Figure }
import ../world/outline
import ../world/plane { Vec, progress, vec }
import ./kitchen
import ./strokes { Pen, curve, fade, oval, stroke, trace_curve }

pub table Latex | label: Str | hue: F64 {
  yellow        | "Yellow"   | 50.0
  pink          | "Pink"     | 345.0
  violet        | "Violet"   | 280.0
  orange        | "Orange"   | 28.0
}

pub data Tint { hue: F64, saturation: F64, lightness: F64 }

pub fn Tint.css(self, opacity: F64 = 1.0) -> Text {
  "hsl({@hue} {@saturation}% {@lightness}% / {opacity.to_fixed(3)})"
}

pub fn Tint.shadow(self) -> Tint { Tint { ..self, hue: @hue - 14.0, lightness: 34.0 } }

// Thicker rubber is a deeper color.
pub fn Latex.tint(self, microns: F64) -> Tint {
  depth = progress(microns, 20.0, 220.0)
  Tint { hue: @hue + 4.0 - 16.0 * depth, saturation: 96.0, lightness: 86.0 - 40.0 * depth }
}

pub fn trace_hand(pen: Pen, hand: Figure) {
  pen.begin_path()
  trace_curve(pen, outline.of_hand(hand))
  pen.close_path()
}

pub fn paint_shadow(pen: Pen, hand: Figure) {
  pen.save()
  pen.translate(13, 10)
  trace_hand(pen, hand)
  pen.fill_style = kitchen.shade
  pen.fill()
  pen.restore()
}

// Each finger's color fades in from the palm's, so that the hand looks like one piece.
pub fn paint_colors(pen: Pen, hand: Figure, tint: fn(Part) -> Tint) {
  trace_hand(pen, hand)
  pen.fill_style = tint(:palm).css()
  pen.fill()
  for finger in Finger.all {
    color = tint(:finger(finger))
    from = outline.section(hand, finger, 0.04).center
    to = outline.section(hand, finger, 0.32).center
    pen.fill_style = fade(pen, from, color.css(opacity: 0.0), to, color.css())
    pen.begin_path()
    trace_curve(pen, outline.of_finger(hand, finger))
    pen.fill()
  }
}

pub fn paint_gloss(pen: Pen, hand: Figure, shadow: Tint) {
  pen.save()
  trace_hand(pen, hand)
  stroke(pen, 1.6, shadow.css())
  pen.clip()
  paint_highlights(pen, hand)

  // The edge is shifted toward the light, so that more of each stroke falls on the far side.
  pen.translate(-2, -2)
  trace_hand(pen, hand)
  for width in [4.0, 7.0, 11.0, 16.0, 22.0] { stroke(pen, width, shadow.css(opacity: 0.055)) }
  pen.restore()
}

fn paint_highlights(pen: Pen, hand: Figure) {
  paint_glint(pen, hand.palm.center, hand.palm.radii.x * (1.0 - 0.45 * hand.palm.pinch), 0.6)
  for finger in Finger.all {
    bulb = hand.bulb(finger)
    roundness = progress(bulb.radius, 16.0, 26.0)
    streak = [0.45, 0.65, 0.85, 1.0].map(along => {
      cut = outline.section(hand, finger, along)
      cut.center + vec(-0.4, -0.3) * cut.across.length()
    })

    curve(pen, streak, 3.0, white(0.6 * (1.0 - roundness)))
    paint_glint(pen, bulb.center, bulb.radius * 0.9, 0.8 * roundness)
  }
}

fn paint_glint(pen: Pen, center: Vec, radius: F64, strength: F64) {
  oval(pen, center + vec(-0.2, -0.16) * radius, vec(0.55, 0.62) * radius, white(strength * 0.16))
  oval(
    pen,
    center + vec(-0.5, -0.3) * radius,
    vec(0.09, 0.24) * radius,
    white(strength),
    angle: 0.5,
  )
  oval(pen, center + vec(-0.64, 0.08) * radius, vec(0.05, 0.07) * radius, white(strength))
}

pub fn white(opacity: F64) -> Text { "rgb(255 255 255 / {opacity.to_fixed(3)})" }
