import ../samples { dipped, hung, press_squeeze, thin_at }
import ./toy { Toy }

type Fill = Int where 100 <= it <= 16_000

// A glove that has been squeezed, and is now being hauled across the kitchen by one of its parts.
data Haul { thin: Finger, drops: Fill, held: Part, x: u8, y: u8 }

fn hauled(haul: Haul) -> Toy {
  var toy = hung(thin_at(haul.thin), haul.drops)
  toy.squeeze(:palm)
  toy.advance(2.5)
  toy.drag(haul.held, vec(F64(haul.x) * 2.2, F64(haul.y) * 1.8))
  toy.advance(0.5)
  toy
}

test "a point on a balloon is the balloon, and not the finger that it hides" {
  var toy = hung(dipped([3, 3, 3, 3, 1, 3]), 10_000)
  press_squeeze(edit toy, seconds: 8.0)
  (hand, point) = (toy.pose(), vec(262, 290))
  expect toy.glove.balloons() == [:ring]
  expect is_inside(point, of_finger(hand, :ring)) and is_inside(point, of_finger(hand, :middle))
  expect part_at(hand, point) == :finger(:ring)
}

test "in any pose, the part that's found at a point is the one that's painted there" (haul: Haul) {
  set_time_limit(120s)
  hand = hauled(haul).pose()
  fingers = hand.fingers_back_to_front().map(finger => (finger, of_finger(hand, finger)))
  for finger in Finger.all {
    for along in [0.1, 0.4, 0.7, 1.0] {
      cut = section(hand, finger, along)
      for side in [-0.7, 0.0, 0.7] {
        point = cut.center + cut.across * side
        (on_top, _) = fingers.last_where(((_, edge)) => is_inside(point, edge)) else continue
        expect part_at(hand, point) == :finger(on_top)
      }
    }
  }
}

test "in any pose, a press between two bands finds the one on its side of halfway" (haul: Haul) {
  set_time_limit(120s)
  var toy = hauled(haul)
  for finger in Finger.all { toy.set_band(finger, true) }
  hand = toy.pose()
  centers = Finger.all.map(finger => section(hand, finger, band_place).center)
  for i, own in centers {
    expect band_at(hand, own) == Finger.all[i]
    others = centers.filter(center => center != own)
    neighbor = others.min_by(center => distance(own, center)) else panic("there are five bands")
    expect band_at(hand, own + plane.limit((neighbor - own) * 0.49, 12.0)) == Finger.all[i]
  }
}
