// Spilling the water out of an open glove.
import ../rules/mold { Finger }
import ../samples { AnyDrops, Coating, counts, dipped, hung, press_squeeze }
import ./blob { tick }

test "any glove spills all that no band seals within ten seconds, and no finger jumps" (
  coats: Coating,
  short: AnyDrops,
  bands_before: [Bool; 5],
  bands_after: [Bool; 5],
) {
  set_time_limit(120s)
  var toy = hung(dipped(counts(coats)), 16_000 - short)
  for i, finger in Finger.all { toy.set_band(finger, bands_before[i]) }
  press_squeeze(edit toy, seconds: 6.0)
  for i, finger in Finger.all { toy.set_band(finger, bands_after[i]) }
  toy.advance(3.0)
  sealed = toy.glove.fingers.map(finger => if finger.is_banded { finger.water } else { 0 })
  toy.untie()
  toy.pour(:spilling)
  for _ in 0..6000 {
    before = toy.glove.fingers
    toy.advance(tick)
    for i, was in before { expect 0 <= was.water - toy.glove.fingers[i].water <= 5 }
  }

  expect toy.glove.fingers.map(finger => finger.water) == sealed
  expect toy.glove.palm.water == 0 and toy.faucet.pouring == :stopped
}
