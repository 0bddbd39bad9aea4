// The measurements of a hand in some pose, which the mold and the glove are both drawn from.
import ../rules/mold { Finger, Part }
import ./plane { Vec, mix, turn, vec, zero }

// Where each finger joins a palm of radius 1 that hangs straight down, and which way it points.
pub data Socket { left: Vec, right: Vec, angle: F64 }

pub table socket(finger: Finger) -> Socket {
  :thumb  => Socket { left: vec(-0.98, -0.28), right: vec(-0.98, 0.36), angle: 0.88 }
  :index  => Socket { left: vec(-0.92, 0.62), right: vec(-0.49, 0.91), angle: 0.29 }
  :middle => Socket { left: vec(-0.44, 0.93), right: vec(0.04, 1.0), angle: 0.06 }
  :ring   => Socket { left: vec(0.09, 1.0), right: vec(0.52, 0.88), angle: -0.17 }
  :little => Socket { left: vec(0.57, 0.85), right: vec(0.91, 0.55), angle: -0.44 }
}

// `strain` is how a blob of water is pulled out of round, and `pinch` how far its waist is squeezed
// in, from 0 to 1.
pub data Palm { center: Vec, angle: F64 = 0.0, radii: Vec, strain: Vec = zero, pinch: F64 = 0.0 }

// The round end of a finger, which is most of it once it has ballooned.
pub data Bulb {
  center: Vec,
  radius: F64,
  strain: Vec = zero,
  pinch: F64 = 0.0,
  is_banded: Bool = false,
}

pub data Pose { cuff: Vec, cuff_radius: F64, palm: Palm, bulbs: List<Bulb> }

pub const open_cuff_radius = 31.0
pub const wrist_length = 32.0

// Here `fill_ratio` is 1 for a part that's full but not stretched.
pub fn palm_radii(fill_ratio: F64) -> Vec {
  if fill_ratio < 1.0 { return vec(mix(38.0, 46.0, fill_ratio), 48) }
  vec(46.0 * fill_ratio.pow(0.55), 48.0 * fill_ratio.pow(0.35))
}

pub fn bulb_radius(finger: Finger, fill_ratio: F64) -> F64 {
  swelling = if fill_ratio < 1.0 { mix(0.7, 1.0, fill_ratio) } else { fill_ratio.pow(0.63) }
  F64(finger.width) / 2.0 * swelling
}

// The distance from a finger's root to the center of its bulb.
pub fn reach(finger: Finger, fill_ratio: F64) -> F64 {
  unstretched = F64(finger.length) - F64(finger.width) / 2.0
  max(unstretched + 0.8 * max(fill_ratio - 1.0, 0.0), 1.4 * bulb_radius(finger, fill_ratio))
}

// Stretches an offset along one axis and flattens it along the other, which keeps its area.
pub fn strained(offset: Vec, strain: Vec) -> Vec {
  offset + vec(offset.x, -offset.y).rotate(strain)
}

// Takes a point on a palm of radius 1 to its place in the scene.
pub fn Palm.place(self, point: Vec) -> Vec {
  waist = 1.0 - 0.55 * @pinch * plane.bell(point.y, -0.3, 0.5)
  @center + strained(turn(vec(point.x * waist, point.y).times(@radii), @angle), @strain)
}

pub fn Palm.down(self) -> Vec { turn(vec(0, 1), @angle) }

pub fn Palm.wrist(self) -> Vec { @place(vec(0, -1)) }

pub fn Palm.root(self, finger: Finger) -> Vec {
  @place(socket(finger).left.mix(socket(finger).right, 0.5))
}

// The way that a finger points when nothing bends it.
pub fn Palm.aim(self, finger: Finger) -> Vec { turn(vec(0, 1), @angle + socket(finger).angle) }

// A hand that hangs straight down from its cuff, with every part equally full.
pub fn at_rest(cuff: Vec, fill_ratio: F64) -> Pose {
  radii = palm_radii(fill_ratio)
  palm = Palm { center: cuff + vec(0, wrist_length + radii.y), radii }
  bulbs = Finger.all.map(finger => Bulb {
    center: palm.root(finger) + palm.aim(finger) * reach(finger, fill_ratio),
    radius: bulb_radius(finger, fill_ratio),
  })

  Pose { cuff, cuff_radius: open_cuff_radius, palm, bulbs }
}

pub fn Pose.bulb(self, finger: Finger) -> Bulb { @bulbs[Int(finger)] }

// Where fingers overlap, the fattest is in front. All of them are in front of the palm.
pub fn Pose.fingers_back_to_front(self) -> List<Finger> {
  Finger.all.sorted_by(finger => @bulb(finger).radius)
}

pub fn Pose.center(self, part: Part) -> Vec {
  match part {
    :palm => @palm.center
    :finger(finger) => @bulb(finger).center
  }
}
