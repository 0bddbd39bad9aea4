// The edge of a hand. The same points are painted and used to tell what the pointer is on.
import math { pi }
import ../rules/mold { Finger, Part }
import ./plane { Vec, bell, distance, is_inside, mix, turn, vec }
import ./pose { Pose, socket, strained }

const side_points = 9
const tip_points = 10

// This is how far along a finger its band sits.
pub const band_place = 0.2

// A cut across a finger. `across` goes from its center to its left edge.
pub data Section { center: Vec, across: Vec }

// The cut at `along`, which runs from 0 at the finger's root to 1 at the center of its bulb.
pub fn section(hand: Pose, finger: Finger, along: F64) -> Section {
  bulb = hand.bulb(finger)
  root = hand.palm.root(finger)
  knuckle = root + hand.palm.aim(finger) * (0.42 * distance(root, bulb.center))
  (near, far) = (root.mix(knuckle, along), knuckle.mix(bulb.center, along))
  neck = min(F64(finger.width) / 2.0 * hand.palm.radii.x / 46.0, bulb.radius)
  radius = mix(neck, bulb.radius, (along * pi / 2.0).sin().pow(1.4))
  var waist = 1.0 - 0.4 * bulb.pinch * bell(along, 0.75, 0.2)
  if bulb.is_banded { waist -= 0.6 * bell(along, band_place, 0.12) }
  Section {
    center: near.mix(far, along),
    across: (far - near).normalize_or_zero().perpendicular() * (radius * waist),
  }
}

// From the web on a finger's left, round its tip, to the web on its right.
pub fn of_finger(hand: Pose, finger: Finger) -> List<Vec> {
  end = section(hand, finger, 1.0)
  tip = List.filled_by(tip_points - 1, i => {
    offset = turn(end.across, -pi * F64(i + 1) / F64(tip_points))
    end.center + strained(offset, hand.bulb(finger).strain)
  })

  left = finger_side(hand, finger, socket(finger).left, 1.0)
  right = finger_side(hand, finger, socket(finger).right, -1.0)
  (left + tip + right.reversed()).map(flattened)
}

// Rubber that's pressed against the counter lies flat on it.
fn flattened(point: Vec) -> Vec { vec(point.x, min(point.y, plane.counter_top)) }

fn finger_side(hand: Pose, finger: Finger, web: Vec, side: F64) -> List<Vec> {
  start = section(hand, finger, 0.0)
  to_web = hand.palm.place(web) - (start.center + start.across * side)
  List.filled_by(side_points + 1, i => {
    along = F64(i) / F64(side_points)
    cut = section(hand, finger, along)
    edge = strained(cut.across * side, hand.bulb(finger).strain * along)
    cut.center + edge + to_web * (1.0 - along).powi(3)
  })
}

// From the cuff down to where the fingers begin. `side` is -1 for the thumb's side, and
// otherwise 1.
fn palm_side(hand: Pose, side: F64) -> List<Vec> {
  palm = hand.palm
  outward = palm.down().perpendicular() * -side
  openness = hand.cuff_radius / pose.open_cuff_radius
  wrist: List<Vec> = [
    hand.cuff + outward * (hand.cuff_radius - 1.0),
    hand.cuff + outward * hand.cuff_radius,
    hand.cuff.mix(palm.wrist(), 0.6) + outward * (hand.cuff_radius * 0.85 + 3.0),
  ]

  var curve: List<Vec> = [
    vec(mix(0.36, 0.62, openness), -0.98),
    vec(mix(0.7, 0.74, openness), -0.76),
    vec(0.88, -0.52),
    vec(0.97, -0.3),
  ]
  if side > 0.0 {
    curve.extend([vec(1.02, 0), vec(0.99, 0.28), vec(0.92, 0.52)])
  }

  wrist + curve.map(point => flattened(palm.place(vec(point.x * side, point.y))))
}

// The palm's two sides, and the webs between its fingers.
pub fn palm_edges(hand: Pose) -> List<List<Vec>> {
  var edges: List<List<Vec>> = [palm_side(hand, -1.0), palm_side(hand, 1.0)]
  for i in 1..Finger.all.size {
    web = [socket(Finger.all[i - 1]).right, socket(Finger.all[i]).left]
    edges.push(web.map(point => hand.palm.place(point)))
  }

  edges
}

pub fn of_palm(hand: Pose) -> List<Vec> {
  webs = Finger.all.flat_map(finger => [socket(finger).left, socket(finger).right])
  palm_side(hand, -1.0) + webs.map(web => hand.palm.place(web)) + palm_side(hand, 1.0).reversed()
}

pub fn of_hand(hand: Pose) -> List<Vec> {
  fingers = Finger.all.flat_map(finger => of_finger(hand, finger))
  palm_side(hand, -1.0) + fingers + palm_side(hand, 1.0).reversed()
}

// A fingertip is a small target, so a point that just misses one counts too.
const near_miss = 12.0

pub fn part_at(hand: Pose, point: Vec) -> Part? {
  for finger in reverse hand.fingers_back_to_front() {
    if is_inside(point, of_finger(hand, finger)) { return :finger(finger) }
  }

  if is_inside(point, of_palm(hand)) { return :palm }
  nearest = try Finger.all.min_by(finger => gap(hand, finger, point))
  if gap(hand, nearest, point) < near_miss { :finger(nearest) } else { none }
}

fn gap(hand: Pose, finger: Finger, point: Vec) -> F64 {
  distance(point, hand.bulb(finger).center) - hand.bulb(finger).radius
}

// A press finds a band from this far away.
const band_reach = 13.0

pub fn band_at(hand: Pose, point: Vec) -> Finger? {
  banded = Finger.all.filter(finger => hand.bulb(finger).is_banded)
  nearest = try banded.min_by(finger => distance_to_band(hand, finger, point))
  if distance_to_band(hand, nearest, point) < band_reach { nearest } else { none }
}

fn distance_to_band(hand: Pose, finger: Finger, point: Vec) -> F64 {
  distance(point, section(hand, finger, band_place).center)
}

test "each part is found at its own center, and nothing is found beside the hand" {
  hand = pose.at_rest(vec(280, 100), each(0.0, 1.0, 1.5))
  for part in mold.parts { expect part_at(hand, hand.center(part)) == part }
  expect part_at(hand, vec(360, 150)) is none
}

test "a point just past a fingertip counts as that finger" {
  hand = pose.at_rest(vec(280, 100), 1.0)
  tip = hand.bulb(:middle).center + vec(0, 11)
  expect part_at(hand, tip + vec(0, 10)) == :finger(:middle)
  expect part_at(hand, tip + vec(0, 14)) is none
}
