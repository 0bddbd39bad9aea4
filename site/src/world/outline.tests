import ../samples { dipped, hung }

test "a point on a balloon is the balloon, and not the finger that it hides" {
  var toy = hung(dipped([3, 3, 3, 3, 1, 3]), 10_000)
  toy.squeeze(:palm, seconds: 3.0)
  toy.advance(8.0)
  (hand, point) = (toy.figure(), vec(262, 290))
  expect toy.glove.balloons() == [:ring]
  expect is_inside(point, of_finger(hand, :ring)) and is_inside(point, of_finger(hand, :middle))
  expect part_at(hand, point) == :finger(:ring)
}
