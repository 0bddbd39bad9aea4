import ../samples { dipped, hung, thin_at }

fn shown(toy: Toy) -> List<Trick> { Trick.all.filter(trick => trick.is_shown_by(toy)) }

test "a balloon counts as left only once it has stayed up by itself" {
  var toy = hung(thin_at(:ring), 12_000)
  expect shown(toy) == []
  toy.squeeze(:palm, seconds: 3.0)
  toy.advance(4.0)
  expect shown(toy) == []
  toy.advance(1.0)
  expect shown(toy) == [:leave]
  toy.set_band(:ring, true)
  expect shown(toy) == [:seal]
}

test "taking the band off a balloon doesn't count as leaving one" {
  var toy = hung(thin_at(:ring), 12_000)
  toy.squeeze(:palm, seconds: 3.0)
  toy.advance(3.0)
  toy.set_band(:ring, true)
  toy.advance(3.0)
  toy.set_band(:ring, false)
  toy.advance(0.1)
  expect shown(toy) == []
  toy.advance(1.5)
  expect shown(toy) == [:leave]
}

test "three fingers can be ballooned as the hint says, by someone who takes a moment to react" {
  var toy = hung(dipped([1, 1, 1, 1, 1, 1]), 16_000)
  toy.squeeze(:palm)
  for _ in 0..600 {
    toy.advance(0.02)
    for finger in toy.glove.balloons() {
      if toy.glove.finger(finger).is_banded { continue }
      toy.advance(0.2)
      toy.set_band(finger, true)
    }
  }

  expect shown(toy) == [:seal, :pair, :trio]
}
