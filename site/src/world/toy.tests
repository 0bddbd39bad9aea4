import ../samples { dipped, hung, thin_at }
import ./plane { center_line }

fn squeeze_and_rest(edit toy: Toy, part: Part) {
  toy.squeeze(part)
  toy.advance(2.8)
  toy.let_go()
  toy.advance(6.0)
}

test "a squeeze balloons whichever finger is thin, which stays so until it's squeezed back" {
  thin = Finger.all[each(0..5)]
  var toy = hung(thin_at(thin), 12_000)
  expect toy.glove.balloons() == []
  squeeze_and_rest(edit toy, :palm)
  expect toy.glove.balloons() == [thin] and toy.glove.finger(thin).fullness() > 10_000
  squeeze_and_rest(edit toy, :finger(thin))
  expect toy.glove.balloons() == [] and toy.glove.water() == 12_000
}

test "the finger balloons at the others' expense" {
  var toy = hung(dipped([1, 1, 1, 1, 1, 1]), 12_000)
  toy.squeeze(:palm)
  toy.advance(1.2)
  before = toy.glove
  expect toy.glove.balloons() == []
  toy.advance(0.5)
  expect toy.glove.balloons() == [:middle]
  for other in [Finger.thumb, :index, :ring, :little] {
    expect toy.glove.finger(other).water * 5 < before.finger(other).water * 4
  }
}

fn pushes(toy: Toy) -> List<Int> { Finger.all.map(finger => toy.push_on(finger)) }

// On the mold, the fingertips are 28.7, 93.7, 111.2, 104.3 and 77.9 mm below the palm's center.
test "the water's weight pushes by 6.86 pascals for each millimeter that a fingertip hangs down" {
  expect pushes(Toy(thin_at(:ring))) == [196, 643, 762, 715, 534]
}

test "tongs on the palm push toward every finger alike, and tongs on a finger push on it alone" {
  held = mold.parts[each(0..6)]
  var toy = hung(thin_at(:ring), 12_000)
  weight = pushes(toy)
  toy.squeeze(held)

  // The tongs close for a tenth of a second, while the water and the body are kept still.
  for _ in 0..60 { toy.move_hands() }
  for i, finger in Finger.all {
    squeeze = match held {
      :palm => 260
      :finger(pinched) => if pinched == finger { -550 } else { 0 }
    }

    // The two pushes are each rounded toward zero.
    expect (toy.push_on(finger) - weight[i] - squeeze).abs() <= 1
  }
}

type Tenths = Int where 0 <= it <= 29

test "squeezes that overlap move the same water as one unbroken hold" (
  part: Part,
  pauses: [Tenths; 4],
  is_by_button: [Bool; 4],
) {
  set_time_limit(120s)
  var held = hung(thin_at(:ring), 12_000)
  var pumped = copy held
  held.squeeze(part)
  for i, pause in pauses {
    pumped.squeeze(part, seconds: if is_by_button[i] { 3.0 } else { none })
    pumped.advance(F64(pause) / 10.0)
    held.advance(F64(pause) / 10.0)
    expect pumped.glove == held.glove
  }
}

test "a short squeeze leaves no mark" {
  var toy = hung(thin_at(:ring), 12_000)
  toy.squeeze(:palm)
  toy.advance(0.6)
  toy.let_go()
  toy.advance(3.0)
  expect toy.glove.fingers.all(finger => finger.fullness() < 1500)
}

test "with a band on the weakest finger, the next weakest balloons" {
  var toy = hung(dipped([1, 5, 2, 5, 1, 5]), 12_000)
  toy.set_band(:ring, true)
  share = toy.glove.finger(:ring).water
  squeeze_and_rest(edit toy, :palm)
  expect toy.glove.balloons() == [:index] and toy.glove.finger(:ring).water == share
}

test "the faucet stops at the brim" {
  var toy = Toy(thin_at(:ring))
  toy.pour(:filling)
  toy.advance(7.0)
  expect toy.glove.water() == 16_000 and toy.faucet.pouring == :stopped
}

test "a fuller glove hangs lower" {
  (light, heavy) = (hung(thin_at(:ring), 4000), hung(thin_at(:ring), 16_000))
  expect heavy.body.cuff.position.y > light.body.cuff.position.y + 30.0
}

test "a wave swings the fingertips well to both sides, and then ends" {
  var toy = hung(thin_at(:ring), 12_000), left = center_line, right = center_line
  toy.perform(:wave)
  for _ in 0..150 {
    toy.advance(0.02)
    tip = toy.pose().bulb(:middle).center
    left = min(left, tip.x)
    right = max(right, tip.x)
  }

  expect left < 220.0 and right > 340.0 and toy.hold is :free
}

test "a slap knocks the duck along the counter" {
  var toy = hung(thin_at(:ring), 12_000)
  expect toy.duck.position.x == 450.0
  toy.perform(:slap)
  toy.advance(0.95)
  expect toy.duck.position.x > 480.0
}

test "a dropped glove that's untied and knotted again goes back on its cord" {
  var toy = hung(thin_at(:ring), 12_000)
  toy.toggle_cord()
  toy.advance(2.0)
  toy.untie()
  toy.advance(2.0)
  expect plane.distance(toy.body.cuff.position, supports.under_faucet) < 10.0
  toy.knot()
  toy.advance(3.0)
  expect toy.body.cuff.position.y < 150.0 and toy.glove.water() == 12_000
}

test "a band is drawn on its own finger alone" {
  banded = each(Finger.all)
  var toy = Toy(thin_at(:ring))
  toy.set_band(banded, true)
  expect Finger.all.filter(finger => toy.pose().bulb(finger).is_banded) == [banded]
}

test "a banded balloon outlasts untying, spilling, refilling and a new knot" {
  var toy = hung(thin_at(:ring), 12_000)
  squeeze_and_rest(edit toy, :palm)
  toy.set_band(:ring, true)
  balloon = toy.glove.finger(:ring)
  toy.untie()
  toy.pour(:spilling)
  toy.advance(10.0)
  expect toy.glove.finger(:ring) == balloon and toy.glove.water() == balloon.water
  toy.pour(:filling)
  toy.advance(4.0)
  toy.knot()
  expect toy.glove.wrist == :knotted(16_000) and toy.glove.finger(:ring) == balloon
  expect balloon.is_banded and balloon.is_ballooned()
}

type Action =
  | squeeze(Part)
  | drag(Part, i16, i16)
  | band(Finger)
  | pour(Pouring)
  | stunt(Stunt)
  | even_out
  | cord
  | let_go

test "rough play spills nothing, and leaves the glove whole and in the kitchen" (
  fill: u8,
  moves: List<Action>,
) {
  set_time_limit(120s)
  var toy = hung(dipped([1, 2, 1, 3, 5, 1]), Int(fill) * 60)
  for move in moves[..min(moves.size, 12)] {
    match move {
      :squeeze(part) => toy.squeeze(part)
      :drag(part, x, y) => toy.drag(part, vec(F64(x), F64(y)))
      :band(finger) => toy.set_band(finger, not toy.glove.finger(finger).is_banded)
      :pour(pouring) => toy.pour(pouring)
      :stunt(stunt) => toy.perform(stunt)
      :even_out => toy.even_out()
      :cord => toy.toggle_cord()
      :let_go => toy.let_go()
    }

    before = toy.glove
    toy.advance(0.6)
    expect toy.glove.water() == Int(fill) * 60
    for i, finger in before.fingers {
      if finger.is_banded { expect toy.glove.fingers[i].water == finger.water }
    }

    for part in mold.parts {
      center = toy.pose().center(part)
      expect -20.0 < center.x < 580.0 and -20.0 < center.y < 475.0
      expect plane.distance(center, toy.body.palm.position) < 300.0
    }
  }
}
