// A glove that's dropped and left alone.
import random
import ../rules/mold { Finger }
import ../samples { dipped, hung, squeezed }
import ./plane { distance, vec }
import ./toy { Toy }

// Waits for half a minute, and then watches for ten seconds.
fn expect_to_lie_still(edit toy: Toy) {
  toy.advance(30.0)
  first = copy toy
  for _ in 0..200 {
    toy.advance(0.05)
    for part in mold.parts {
      expect distance(toy.pose().center(part), first.pose().center(part)) <= 0.5
      expect (toy.glove.chamber(part).water - first.glove.chamber(part).water).abs() <= 1
    }
  }
}

test "a full glove with a thin middle finger doesn't go on wagging its thumb" {
  var toy = squeezed(each([3, 3, 3, 1, 3, 3], [3, 4, 2, 1, 3, 4]), 16_000, seconds: 6.0)
  toy.toggle_cord()
  expect_to_lie_still(edit toy)
  expect mold.parts.sum(part => toy.glove.chamber(part).water) == 16_000
}

fn play_with(edit toy: Toy, edit dice: random.Rng) {
  part = mold.parts[dice.below(6)]
  match dice.below(7) {
    0 | 1 => toy.set_band(Finger.all[dice.below(5)], dice.below(4) > 0)
    2 => toy.squeeze(part)
    3 => toy.drag(part, vec(560.0 * dice.float(), 455.0 * dice.float()))
    4 => toy.perform(:wave)
    5 => toy.perform(:slap)
    else => toy.even_out()
  }

  toy.advance(3.0 * dice.float())
  toy.let_go()
}

// Only a few gloves in a hundred are restless, so each run draws many.
test "any glove lies still within half a minute, whatever was done before and after the drop" {
  set_time_limit(300s)
  var dice = random.new(each(0..4))
  for _ in 0..100 {
    coats = List.filled_by(6, _ => 1 + dice.below(5))
    var toy = squeezed(coats, min(1 + dice.below(32_000), 16_000), seconds: 6.0)
    for _ in 0..dice.below(5) { play_with(edit toy, edit dice) }
    toy.toggle_cord()
    for _ in 0..dice.below(2) { play_with(edit toy, edit dice) }
    expect_to_lie_still(edit toy)
  }
}

test "a glove that has come to rest answers at once to whatever is done to it" {
  var toy = squeezed([3, 3, 3, 1, 3, 3], 16_000, seconds: 6.0)
  toy.set_band(:middle, true)
  toy.toggle_cord()
  toy.advance(30.0)
  before = toy.pose().palm.center
  match each(0..6) {
    0 => toy.toggle_cord()
    1 => toy.untie()
    2 => toy.squeeze(:palm)
    3 => toy.drag(:palm, vec(100, 100))
    4 => toy.perform(:wave)
    else => {
      toy.set_band(:middle, false)
      toy.even_out()
    }
  }

  toy.advance(1.0)
  expect distance(toy.pose().palm.center, before) > 2.0
}

test "a glove that was left hanging for long still falls when it's dropped" {
  var toy = squeezed([3, 3, 3, 1, 3, 3], 16_000, seconds: 6.0)
  toy.advance(60.0)
  toy.toggle_cord()
  toy.advance(3.0)
  expect toy.pose().palm.center.y > 350.0
}

test "the duck stops with a glove that's stuck fast, and moves again once the glove is freed" {
  var toy = hung(dipped([3, 3, 3, 1, 3, 3]), 16_000)
  toy.toggle_cord()
  toy.advance(14.1)
  stopped = toy.duck
  toy.advance(5.0)
  expect toy.duck == stopped
  toy.perform(:slap)
  toy.advance(1.0)
  expect distance(toy.duck.position, stopped.position) > 10.0
}
