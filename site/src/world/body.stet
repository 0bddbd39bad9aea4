// The glove as a thing that swings: blobs for its cuff, palm and fingertips, joined by springs.
// It takes its weights and sizes from the water, and never changes the water.
import ../rules/chamber { Chamber }
import ../rules/glove { Glove }
import ../rules/mold { Finger, Part }
import ./blob { Blob, collide, gravity, tick }
import ./plane { Vec, limit, zero }
import ./pose { Bulb, Palm, Pose }

const grams_a_drop = 0.05
const finger_stiffness = 140_000.0
const wrist_stiffness = 170_000.0

// The weight of water adds this many pascals for each millimeter of depth.
const pascals_a_millimeter = 9.8

pub type Body {
  pub cuff: Blob,
  pub palm: Blob,
  pub readonly bulbs: List<Blob>,
  angle: F64 = 0.0,
  spin: F64 = 0.0,
  torque: F64 = 0.0,
  // This is gravity as the water feels it in a swing or a fall, with a length of 1 at rest.
  pub readonly felt_gravity: Vec = plane.vec(0, 1),
}
  claim @bulbs.size == 5

pub fn Body.new(cuff: Vec) -> Body {
  hand = pose.at_rest(cuff, 0.0)
  Body {
    cuff: Blob { position: cuff, mass: 25.0, radius: 8.0 },
    palm: Blob { position: hand.palm.center, mass: 90.0, radius: hand.palm.radii.x },
    bulbs: hand.bulbs.map(bulb => Blob { position: bulb.center, mass: 12.0, radius: bulb.radius }),
  }
}

// This is 1 for a part that's full but not stretched. The rules count `fullness` in thousandths.
pub fn fill_ratio(part: Chamber) -> F64 { F64(part.water) / F64(part.room()) }

pub fn Body.blob(self, part: Part) -> edit Blob {
  match part {
    :palm => @palm
    :finger(finger) => @bulbs[Int(finger)]
  }
}

// The palm without its wobble, which is only for show.
fn Body.frame(self, glove: Glove) -> Palm {
  Palm { center: @palm.position, angle: @angle, radii: pose.palm_radii(fill_ratio(glove.palm)) }
}

pub fn Body.pose(self, glove: Glove) -> Pose {
  // No air gets into a knotted glove, so its palm caves in as it empties.
  collapse = if glove.is_knotted() { 0.7 * max(1.0 - fill_ratio(glove.palm), 0.0) } else { 0.0 }
  Pose {
    cuff: @cuff.position,
    cuff_radius: if glove.is_knotted() { 4.0 } else { pose.open_cuff_radius },
    palm: Palm { ..@frame(glove), strain: @palm.strain, pinch: collapse },
    bulbs: @bulbs.map(bulb => Bulb {
      center: bulb.position,
      radius: bulb.radius,
      strain: bulb.strain,
    }),
  }
}

// How much more pressure a finger has than the palm, from the weight of the water between them.
pub fn Body.head(self, finger: Finger) -> F64 {
  depth = (@bulbs[Int(finger)].position - @palm.position).dot(@felt_gravity)

  // The middle of a finger's water is some way short of its bulb.
  0.7 * depth * pascals_a_millimeter
}

pub fn Body.step(edit self, glove: Glove) {
  frame = @frame(glove)
  @palm.mass = 90.0 + grams_a_drop * F64(glove.palm.water)
  @palm.radius = frame.radii.x * 0.92
  @join_cuff(frame)
  for finger in Finger.all { @join_finger(frame, finger, glove.finger(finger)) }
  @keep_fingers_apart()
  @cuff.stay_in_kitchen()
  @palm.stay_in_kitchen()
  @feel_gravity()
  @turn_palm()
  @cuff.step()
  @palm.step()
  for edit bulb in @bulbs {
    bulb.stay_in_kitchen()
    bulb.step()
  }
}

// Takes away this share of all its motion.
pub fn Body.slow_down(edit self, share: F64) {
  kept = 1.0 - share
  @spin *= kept
  @cuff.velocity *= kept
  @palm.velocity *= kept
  for edit bulb in @bulbs { bulb.velocity *= kept }
}

fn Body.velocity_at(self, point: Vec) -> Vec {
  @palm.velocity + (point - @palm.position).perpendicular() * @spin
}

fn Body.push_palm(edit self, point: Vec, force: Vec) {
  @palm.force += force
  @torque += (point - @palm.position).cross(force)
}

fn Body.join_cuff(edit self, frame: Palm) {
  home = frame.wrist() - frame.down() * pose.wrist_length
  slip = @cuff.velocity - @velocity_at(home)
  force = (@cuff.position - home) * wrist_stiffness + slip * 1500.0
  @cuff.force -= force
  @palm.tug(force)
  @torque += (home - @palm.position).cross(force)
}

fn Body.join_finger(edit self, frame: Palm, finger: Finger, part: Chamber) {
  var bulb = @bulbs[Int(finger)]
  bulb.mass = 12.0 + grams_a_drop * F64(part.water)
  bulb.radius = pose.bulb_radius(finger, fill_ratio(part))
  (root, reach) = (frame.root(finger), pose.reach(finger, fill_ratio(part)))
  slip = bulb.velocity - @velocity_at(bulb.position)

  // A finger is hard to stretch.
  outward = (bulb.position - root).normalize_or_zero()
  stretch = plane.distance(root, bulb.position) - reach
  tension = outward * (stretch * finger_stiffness + slip.dot(outward) * 700.0)
  bulb.tug(zero - tension)
  @push_palm(root, tension)

  // It's easy to bend, though less so as the water firms it up.
  home = root + frame.aim(finger) * reach
  firmness = 1200.0 + 11_000.0 * min(fill_ratio(part), 1.0) + 4.0 * F64(part.pressure())
  bending = (bulb.position - home) * firmness + slip * (60.0 + 2.5 * bulb.mass)
  bulb.force -= bending
  @push_palm(home, bending)

  collide(edit @palm, edit bulb)
  @bulbs[Int(finger)] = bulb
}

fn Body.keep_fingers_apart(edit self) {
  for right in 1..@bulbs.size {
    for left in 0..right {
      var one = @bulbs[left], other = @bulbs[right]

      // Fingers that have been flung past each other slide back freely, or they'd stay crossed.
      if (one.position - @palm.position).cross(other.position - @palm.position) > 0.0 { continue }
      collide(edit one, edit other)
      @bulbs[left] = one
      @bulbs[right] = other
    }
  }
}

// Water is slow to answer a jolt, so this follows the palm's acceleration at a distance.
fn Body.feel_gravity(edit self) {
  felt = limit(@palm.force * (-1.0 / (@palm.mass * gravity.y)), 4.0)
  @felt_gravity = @felt_gravity.mix(felt, tick / 0.12)
}

fn Body.turn_palm(edit self) {
  inertia = @palm.mass * @palm.radius.powi(2)
  @spin += (@torque / inertia - @spin * 5.0) * tick
  @angle += @spin * tick
  @torque = 0.0
}
