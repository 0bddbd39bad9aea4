// Which finger balloons, when the balloon stays, and where that stops.
import ../rules/mold { Finger }
import ../samples { CoatCount, Coating, Plump, counts, dipped, squeezed }
import ./plane { vec }
import ./toy { Toy }

type FewCoats = Int where 1 <= it <= 2
type NearlyFull = Int where 14_000 <= it <= 16_000

fn balloons_after(take toy: Toy, seconds: F64) -> List<Finger> {
  toy.advance(seconds)
  toy.glove.balloons()
}

fn expect_a_balloon_to_stay(toy: Toy) {
  left = balloons_after(toy, 10.0)
  expect not left.is_empty() and left.all(finger => toy.glove.balloons().has(finger))
}

test "with 14,000 drops or more, a squeeze leaves a balloon on any glove" (
  coats: Coating,
  drops: NearlyFull,
) {
  set_time_limit(120s)
  expect_a_balloon_to_stay(squeezed(counts(coats), drops, seconds: 3.0))
}

test "with 10,000 drops or more, it leaves one if some finger has only one or two coats" (
  coats: Coating,
  thin: Finger,
  thin_coats: FewCoats,
  drops: Plump,
) {
  set_time_limit(120s)
  var thinned = counts(coats)
  thinned[Int(thin) + 1] = thin_coats
  expect_a_balloon_to_stay(squeezed(thinned, drops, seconds: 3.0))
}

test "a squeeze leaves a balloon on any glove, as soon as it's said to have enough water" (
  coats: Coating,
  fewest_coats: CoatCount,
) {
  set_time_limit(120s)
  thickened = coats.map(count => Int(max(count, fewest_coats)))
  var glove = dipped(thickened)
  for _ in 0..160 {
    if not glove.has_enough_water() { glove.pour_in(100) }
  }

  expect glove.has_enough_water()
  expect_a_balloon_to_stay(squeezed(thickened, glove.water(), seconds: 3.0))
}

// A plain model of the squeeze at which a finger goes. It's the rubber's thickness over its width,
// less the weight of water on that finger as it hangs.
fn pascals_to_balloon(finger: Int, coats: Int) -> Int {
  600 * (70 + 30 * coats) / [24, 21, 22, 20, 18][finger] - [253, 700, 814, 753, 555][finger]
}

// The coats with which `winner` beats `rival` most narrowly, but by 100 pascals or more.
fn close_race(winner: Int, rival: Int) -> List<Int> {
  var closest = List<Int>(), least_lead = Int.max_value()
  for winner_coats in 1..=2 {
    for rival_coats in 1..=5 {
      lead = pascals_to_balloon(rival, rival_coats) - pascals_to_balloon(winner, winner_coats)
      if not (100 <= lead < least_lead) { continue }
      least_lead = lead
      closest = [3, 5, 5, 5, 5, 5]
      closest[winner + 1] = winner_coats
      closest[rival + 1] = rival_coats
    }
  }

  closest
}

test "thickness, width and weight decide a close race between any two fingers" {
  winner = each(0..5)
  rival = (winner + each(1..5)) % 5
  toy = squeezed(close_race(winner, rival), 12_000, seconds: 3.0)
  expect toy.glove.balloons() == [Finger.all[winner]]
  expect balloons_after(toy, 10.0) == [Finger.all[winner]]
}

test "on an evenly dipped glove the middle finger goes, since it hangs lowest" {
  coats = List.filled(6, each(1..=5))
  expect balloons_after(squeezed(coats, 12_000, seconds: 3.0), 10.0) == [:middle]
}

test "a thick glove's balloon can drain by itself, and stays once the glove has 14,000 drops" {
  (coats, drops) = each(([3, 4, 4, 5, 4, 3], 12_000), ([5, 5, 5, 5, 5, 5], 10_000))
  toy = squeezed(coats, drops, seconds: 3.0)
  expect toy.glove.balloons().has(:thumb) and balloons_after(toy, 8.0) == []
  expect_a_balloon_to_stay(squeezed(coats, 14_000, seconds: 3.0))
}

test "a floppy glove has too little water to balloon even the thinnest finger" {
  expect squeezed([1, 1, 1, 1, 1, 1], 6000, seconds: 3.0).glove.balloons() == []
}

test "of two fingers that balloon together, one can take the other's water" {
  toy = squeezed([1, 2, 2, 3, 3, 2], 14_000, seconds: 3.0)
  expect toy.glove.balloons() == [:thumb, :index] and balloons_after(toy, 10.0) == [:index]
}

type Handling = wave | slap | lay_down | hold_up

test "waving, slapping, laying down or holding up can drain a balloon, unless it has a band" {
  var toy = squeezed([4, 4, 4, 4, 5, 2], 10_000, seconds: 3.0)
  toy.advance(6.0)
  expect balloons_after(toy, 10.0) == [:little]
  is_banded = each(false, true)
  toy.set_band(:little, is_banded)
  match each(Handling.all) {
    :wave => toy.perform(:wave)
    :slap => toy.perform(:slap)
    :lay_down => toy.toggle_cord()
    :hold_up => toy.drag(:finger(:little), vec(280, 40))
  }

  expect balloons_after(toy, 10.0) == if is_banded { [Finger.little] } else { [] }
}
