// Evening a glove out, so that it can be tried again.
import ../rules/mold { Finger, Part }
import ../samples { AnyDrops, Coating, counts, dipped, hung, press_squeeze, thin_at }
import ./blob { tick }
import ./forecast { gives_at }
import ./plane { vec }
import ./toy { Move, Toy }

// No glove balloons more easily than this one, whose thick palm presses on thin fingers.
fn touchiest() -> Toy { hung(dipped([5, 1, 1, 1, 1, 1]), 16_000) }

// Evens it out and looks at every tick of the next ten seconds. No finger may balloon, and only a
// banded balloon may last for three seconds.
fn even_out_and_watch(edit toy: Toy) {
  toy.even_out()
  for ticks in 1..=6000 {
    before = toy.glove.balloons()
    toy.advance(tick)
    for finger in toy.glove.balloons() {
      expect before.has(finger) and (ticks < 1800 or toy.glove.finger(finger).is_banded)
    }
  }
}

fn expect_the_shape_of(before: Toy, toy: Toy) {
  for finger in Finger.all {
    expect (toy.glove.finger(finger).water - before.glove.finger(finger).water).abs() <= 30
  }
}

// Whether the two lowest figures are within 0.1 kPa, where the least sway can change the result.
fn is_a_dead_heat(toy: Toy) -> Bool {
  figures = Finger.all.map(finger => gives_at(toy.glove, finger)).sorted()
  figures[1] - figures[0] <= 100
}

test "any glove gets its shape back, and the next squeeze does what the first one did" (
  coats: Coating,
  short: AnyDrops,
) {
  set_time_limit(120s)
  before = hung(dipped(counts(coats)), 16_000 - short)
  var toy = copy before
  press_squeeze(edit toy, seconds: 6.0)
  first = toy.glove.balloons()
  even_out_and_watch(edit toy)
  expect_the_shape_of(before, toy)
  press_squeeze(edit toy, seconds: 6.0)
  expect toy.glove.balloons() == first or is_a_dead_heat(before)
}

test "the biggest balloon on any finger shrinks steadily, and nothing else swells in its place" {
  swollen = each(Finger.all)
  before = each(touchiest(), hung(dipped([5; 6]), 16_000))
  var toy = copy before
  for finger in Finger.all { toy.set_band(finger, finger != swollen) }
  toy.squeeze(:palm)
  toy.advance(10.0)
  for finger in Finger.all { toy.set_band(finger, false) }
  expect toy.glove.balloons() == [swollen] and toy.glove.finger(swollen).water > 5000

  var watched = copy toy
  watched.even_out()
  for _ in 0..180 {
    drops = watched.glove.finger(swollen).water
    was_ballooned = watched.glove.finger(swollen).is_ballooned()
    watched.advance(1.0 / 60.0)
    lost = drops - watched.glove.finger(swollen).water
    expect lost < 100 and (lost > 80 or not was_ballooned)
  }

  even_out_and_watch(edit toy)
  expect_the_shape_of(before, toy)
}

test "two balloons go down together" {
  before = hung(dipped([1, 2, 2, 3, 3, 2]), 14_000)
  var toy = copy before
  toy.squeeze(:palm)
  toy.advance(3.0)
  expect toy.glove.balloons() == [:thumb, :index]
  even_out_and_watch(edit toy)
  expect_the_shape_of(before, toy)
}

test "it ends a squeeze, a wave, a slap or a drag at any moment, and no balloon comes back" {
  set_time_limit(120s)
  before = touchiest()
  var toy = copy before
  toy.handle(
    each(
      Move.squeeze(:palm, none),
      :squeeze(:finger(:middle), none),
      :perform(:wave),
      :perform(:slap),
      :drag(:palm, vec(60, 60)),
    )
  )

  toy.advance(F64(each(1..=26)) / 10.0)
  even_out_and_watch(edit toy)
  expect_the_shape_of(before, toy)
  expect toy.seconds_left_alone() > 6.9
}

test "a squeeze, a wave, a slap or a drag takes over, as if the glove had been let go" {
  move = each(Move.squeeze(:palm, 3.0), :perform(:wave), :perform(:slap), :drag(:palm, vec(60, 60)))
  var toy = hung(thin_at(:ring), 16_000)
  press_squeeze(edit toy, seconds: 6.0)
  toy.even_out()
  toy.advance(0.2)
  var freed = copy toy
  freed.let_go()
  toy.handle(move)
  freed.handle(move)
  toy.advance(4.0)
  freed.advance(4.0)
  expect toy.glove == freed.glove and toy.body.palm.position == freed.body.palm.position
}

test "on a glove with no balloon, it moves no more water than waiting would" (
  coats: Coating,
  short: AnyDrops,
) {
  set_time_limit(120s)
  var toy = hung(dipped(counts(coats)), 16_000 - short), waited = copy toy
  toy.even_out()
  for _ in 0..40 {
    toy.advance(0.1)
    waited.advance(0.1)
    expect toy.glove == waited.glove
  }
}

type Step = squeeze(Part) | band(Finger)

test "whatever was squeezed and banded, evening out a still glove balloons no finger" (
  coats: Coating,
  short: AnyDrops,
  steps: [Step; 5],
) {
  set_time_limit(120s)
  var toy = hung(dipped(counts(coats)), 16_000 - short)
  press_squeeze(edit toy, seconds: 6.0)
  for step in steps {
    match step {
      :squeeze(part) => toy.squeeze(part, seconds: 3.0)
      :band(finger) => toy.set_band(finger, not toy.glove.finger(finger).is_banded)
    }

    toy.advance(2.0)
  }

  toy.advance(10.0)
  even_out_and_watch(edit toy)
}

test "a banded balloon stays while another goes, and goes too once its band is off" {
  before = hung(dipped([3, 3, 3, 3, 3, 1]), 16_000)
  var toy = copy before
  toy.squeeze(:palm)
  while toy.glove.balloons().is_empty() { toy.advance(tick) }
  toy.set_band(:little, true)
  sealed = toy.glove.finger(:little)
  press_squeeze(edit toy, seconds: 6.0)
  expect toy.glove.balloons() == [:middle, :little]
  even_out_and_watch(edit toy)
  expect toy.glove.balloons() == [:little] and toy.glove.finger(:little) == sealed
  toy.set_band(:little, false)
  even_out_and_watch(edit toy)
  expect_the_shape_of(before, toy)
}
