// The scene's coordinates. They are millimeters from its top left corner, with y going down.
import vectors

pub type Vec = vectors.Vec2<F64>

pub const scene_width = 560.0
pub const scene_height = 500.0
pub const center_line = 280.0
pub const counter_top = 455.0

pub const zero = vec(0, 0)

pub fn vec(x: F64, y: F64) -> Vec { vectors.vec2(x, y) }

// Turns a vector clockwise, as it's seen on the screen.
pub fn turn(vector: Vec, angle: F64) -> Vec { vector.rotate(vec(angle.cos(), angle.sin())) }

pub fn distance(from: Vec, to: Vec) -> F64 { (to - from).length() }

pub fn limit(vector: Vec, longest: F64) -> Vec {
  length = vector.length()
  if length > longest { vector * (longest / length) } else { vector }
}

pub fn mix(from: F64, to: F64, share: F64) -> F64 { from + (to - from) * share }

// How far a value has come from one mark to another, from 0 to 1.
pub fn progress(value: F64, from: F64, to: F64) -> F64 {
  ((value - from) / (to - from)).clamp(0.0, 1.0)
}

// A bell curve, which is 1 at its peak and falls away over `width`.
pub fn bell(value: F64, peak: F64, width: F64) -> F64 { (-((value - peak) / width).powi(2)).exp() }

// A point is inside a polygon if a ray from it crosses an odd number of edges.
pub fn is_inside(point: Vec, polygon: [Vec]) -> Bool {
  var crossings = 0
  for i, from in polygon {
    to = polygon[(i + 1) % polygon.size]
    if (from.y > point.y) == (to.y > point.y) { continue }
    if mix(from.x, to.x, progress(point.y, from.y, to.y)) > point.x { crossings += 1 }
  }

  crossings % 2 == 1
}

expect limit(vec(30, 40), 25.0) == vec(15, 20) and limit(vec(3, 4), 25.0) == vec(3, 4)
expect is_inside(vec(1, 1), [vec(0, 0), vec(4, 0), vec(0, 4)])
expect not is_inside(vec(3, 3), [vec(0, 0), vec(4, 0), vec(0, 4)])
expect not is_inside(vec(-1, 1), [vec(0, 0), vec(4, 0), vec(0, 4)])
