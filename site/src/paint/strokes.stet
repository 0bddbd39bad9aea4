// Small strokes that the other painters share.
import browser
import math { tau }
import ../world/plane { Vec }

pub type Pen = CanvasRenderingContext2D

pub fn disk(pen: Pen, center: Vec, radius: F64, color: Str) {
  oval(pen, center, plane.vec(radius, radius), color)
}

pub fn oval(pen: Pen, center: Vec, radii: Vec, color: Str, angle: F64 = 0.0) {
  pen.fill_style = color
  pen.begin_path()
  pen.ellipse(center.x, center.y, radii.x, radii.y, angle, 0, tau)
  pen.fill()
}

pub fn box(pen: Pen, corner: Vec, size: Vec, color: Str, rounding: F64 = 0.0) {
  pen.fill_style = color
  pen.begin_path()
  pen.round_rect(corner.x, corner.y, size.x, size.y, rounding)
  pen.fill()
}

pub fn stroke(pen: Pen, width: F64, color: Str) {
  pen.line_width = width
  pen.stroke_style = color
  pen.stroke()
}

// A smooth line from the first point to the last, which the points between them steer.
pub fn curve(pen: Pen, points: [Vec], width: F64, color: Str) {
  pen.begin_path()
  trace_curve(pen, points)
  stroke(pen, width, color)
}

pub fn trace_curve(pen: Pen, points: [Vec]) {
  pen.move_to(points[0].x, points[0].y)
  for i in 1..points.size {
    end = points[i].mix(points[min(i + 1, points.size - 1)], 0.5)
    pen.quadratic_curve_to(points[i].x, points[i].y, end.x, end.y)
  }
}

pub fn fade(pen: Pen, from: Vec, from_color: Str, to: Vec, to_color: Str) -> CanvasGradient {
  gradient = pen.create_linear_gradient(from.x, from.y, to.x, to.y)
  gradient.add_color_stop(0, from_color)
  gradient.add_color_stop(1, to_color)
  gradient
}

pub fn words(pen: Pen, text: Str, center: Vec, size: F64, color: Str) {
  pen.font = "800 {size}px ui-rounded, system-ui, sans-serif"
  pen.text_align = :center
  pen.text_baseline = :middle
  pen.fill_style = color
  pen.fill_text(text, center.x, center.y)
}

// A number from 0 to 1 that looks random, but is the same in every frame.
pub fn scatter(seed: Int) -> F64 { ((F64(seed) * 12.9898).sin() * 43758.5453).floor_mod(1.0) }
