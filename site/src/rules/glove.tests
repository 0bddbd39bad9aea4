import ../samples { dipped, thin_at }

fn push_evenly(edit glove: Glove, push: Push, ticks: Int) {
  for _ in 0..ticks { glove.flow([push, push, push, push, push]) }
}

test "a bare mold gives no glove" { expect peel(Mold()) is none }

test "each part is as thick as its own coats" {
  glove = dipped([2, 1, 3, 5, 4, 9])
  expect glove.palm.thickness == 130
  expect glove.fingers.map(finger => finger.thickness) == [100, 160, 220, 190, 220]
}

test "whichever finger is thin balloons alone, and stays so at a push that didn't start it" {
  thin = Finger.all[each(0..5)]
  var glove = thin_at(thin)
  glove.pour_in(12_000)
  push_evenly(edit glove, 700, 1000)
  expect glove.balloons() == []

  for push in 700..4000 by 10 {
    if glove.balloons().is_empty() { push_evenly(edit glove, push, 10) }
  }

  push_evenly(edit glove, 2000, 200)
  push_evenly(edit glove, 700, 3000)
  expect glove.balloons() == [thin]
}

type Step = pour_in(u16) | spill(u16) | band(Finger, Bool) | flow(i16, i16, i16, i16, i16)

test "nothing gets past the knot or a band" (steps: List<Step>) {
  var glove = dipped([1, 1, 2, 3, 4, 5])
  glove.pour_in(9001)
  push_evenly(edit glove, 700, 100)
  glove.knot()
  for step in steps {
    before = glove
    match step {
      :pour_in(drops) => glove.pour_in(drops)
      :spill(drops) => glove.spill(drops)
      :band(finger, is_on) => glove.set_band(finger, is_on)
      :flow(a, b, c, d, e) => glove.flow([a, b, c, d, e])
    }

    expect mold.parts.sum(part => glove.chamber(part).water) == 9001
    for i, finger in before.fingers {
      if finger.is_banded { expect glove.fingers[i].water == finger.water }
    }
  }
}
