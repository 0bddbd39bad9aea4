import ../rules/mold { Finger }
import ../samples { dipped, hung, press_squeeze, thin_at }
import ./plane

fn shown(toy: Toy) -> List<Trick> { Trick.all.filter(trick => trick.is_shown_by(toy)) }

test "a balloon counts as left only once it has stayed up by itself" {
  var toy = hung(thin_at(:ring), 12_000)
  expect shown(toy) == []
  press_squeeze(edit toy, seconds: 4.0)
  expect shown(toy) == []
  toy.advance(1.0)
  expect shown(toy) == [:leave]
  toy.set_band(:ring, true)
  expect shown(toy) == [:seal]
}

test "taking the band off a balloon doesn't count as leaving one" {
  var toy = hung(thin_at(:ring), 12_000)
  press_squeeze(edit toy, seconds: 3.0)
  toy.set_band(:ring, true)
  toy.advance(3.0)
  toy.set_band(:ring, false)
  toy.advance(0.1)
  expect shown(toy) == []
  toy.advance(1.5)
  expect shown(toy) == [:leave]
}

type Move = wait | band(Finger) | squeeze | drag | wave

test "a balloon is never counted as left while a hand or its band has lately held it up" (
  moves: [Move; 8],
) {
  set_time_limit(120s)
  var toy = hung(thin_at(:ring), 12_000)
  press_squeeze(edit toy, seconds: 5.0)

  // Each move takes one second. These count the whole seconds that have passed without help.
  var without_hands = 2, without_band = 2
  for move in moves {
    match move {
      :wait => {}
      :band(finger) => toy.set_band(finger, not toy.glove.finger(finger).is_banded)
      :squeeze => toy.squeeze(:palm)
      :drag => toy.drag(:palm, plane.vec(250, 200))
      :wave => toy.perform(:wave)
    }

    toy.advance(1.0)
    is_handled = move is :squeeze | :drag | :wave
    if is_handled { toy.let_go() }
    without_hands = if is_handled { 0 } else { without_hands + 1 }
    without_band = if toy.glove.finger(:ring).is_banded { 0 } else { without_band + 1 }
    if toy.glove.balloons() == [:ring] and min(without_hands, without_band) < 2 {
      expect not shown(toy).has(:leave)
    }
  }
}

test "someone quick can balloon three fingers of a one-coat glove" {
  var toy = hung(dipped([1, 1, 1, 1, 1, 1]), 16_000)
  toy.squeeze(:palm)
  for _ in 0..600 {
    toy.advance(0.02)
    for finger in toy.glove.balloons() {
      if toy.glove.finger(finger).is_banded { continue }
      toy.advance(0.2)
      toy.set_band(finger, true)
    }
  }

  expect shown(toy) == [:seal, :pair, :trio]
}
