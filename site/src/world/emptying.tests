// Spilling the water out of an open glove.
import ../rules/mold { Finger }
import ../samples { dipped, hung }
import ./blob { tick }

type Coats = Int where 1 <= it <= 5
type Drops = Int where 0 <= it <= 16_000

test "any glove spills all that no band seals within ten seconds, and no finger jumps" (
  coats: [Coats; 6],
  short: Drops,
  bands_before: [Bool; 5],
  bands_after: [Bool; 5],
) {
  set_time_limit(120s)
  var toy = hung(dipped(coats.map(count => Int(count))), 16_000 - short)
  for i, finger in Finger.all { toy.set_band(finger, bands_before[i]) }
  toy.squeeze(:palm, seconds: 3.0)
  toy.advance(6.0)
  for i, finger in Finger.all { toy.set_band(finger, bands_after[i]) }
  toy.advance(3.0)
  sealed = toy.glove.fingers.map(finger => if finger.is_banded { finger.water } else { 0 })
  toy.untie()
  toy.pour(:emptying)
  for _ in 0..6000 {
    before = toy.glove.fingers
    toy.advance(tick)
    for i, was in before { expect 0 <= was.water - toy.glove.fingers[i].water <= 5 }
  }

  expect toy.glove.fingers.map(finger => finger.water) == sealed
  expect toy.glove.palm.water == 0 and toy.pouring == :stopped
}
