// Squeezing the glove, by pointer, by touch and by button.
import test_tabs { css, wait }
import ./player {
  canvas, coats_shown, color_at, dip, figures, fill_and_knot, is_watery, move_to, news, open_page,
  press_at, scale, shares, squeeze, thin, with_glove,
}
import ../rules/mold { Finger }

with test_tabs

test "holding the palm balloons the thin finger, which stays until it's squeezed back" {
  set_time_limit(120s)
  tab = with_glove(thin(:ring), 12_000)
  expect figures(tab) == "never, 3.7 kPa, 3.9 kPa, 3.6 kPa, 2.3 kPa, 4.8 kPa"
  expect news(tab) == "No finger has ballooned." and not is_watery(color_at(tab, 295.0, 385.0))

  press_at(tab, 280.0, 215.0)
  wait(2500ms)
  tab.pointer_up()
  wait(4s)
  expect news(tab) == "Look at the ring finger go!" and is_watery(color_at(tab, 295.0, 385.0))
  expect shares(tab)[4] > 6000 and shares(tab).sum() == 12_000
  expect tab.is_visible("12,000 drops, knotted in")
  bar = tab.attribute(css("tr:has([aria-label='Band the ring finger']) .share"), "style") else ""
  expect bar.contains(" {shares(tab)[4] / 120}% 100%")

  // The ring finger holds about 16 times its 437 drops, and the thumb is barely stretched.
  chart = tab.bounding_box(css(".hump svg"))
  expect 0.84 < (tab.bounding_box(css("[data-finger=ring]")).x - chart.x) / chart.width < 0.89
  expect (tab.bounding_box(css("[data-finger=thumb]")).x - chart.x) / chart.width < 0.06

  tab.click("Squeeze the ring finger")
  wait(5s)
  expect news(tab) == "No finger has ballooned."
  expect 437 < shares(tab)[4] < 700 and shares(tab).sum() == 12_000
}

// The parts that have less than two thirds of the water that they had, numbered from the palm.
fn drained(before: [Int], after: [Int]) -> List<Int> {
  [0, 1, 2, 3, 4, 5].filter(i => 3 * after[i] < 2 * before[i])
}

test "each finger's button squeezes that finger alone, and so does a press on one" {
  set_time_limit(120s)
  tab = with_glove(thin(:thumb), 12_000)
  before = shares(tab)
  press_at(tab, 275.0, 325.0)
  wait(700ms)
  expect drained(before, shares(tab)) == [3]
  tab.pointer_up()
  for i, finger in Finger.all {
    tab.click("Squeeze the {finger.label}")
    wait(700ms)
    expect drained(before, shares(tab)) == [i + 1]
  }
}

test "pressing Squeeze over and over balloons the thin finger too" {
  set_time_limit(120s)
  tab = with_glove(thin(:thumb), 12_000)
  for _ in 0..8 {
    tab.click("Squeeze")
    wait(400ms)
  }

  expect news(tab) == "Look at the thumb go!"
}

test "a drag carries the glove, and doesn't squeeze it" {
  set_time_limit(120s)
  tab = with_glove(thin(:ring), 12_000)
  press_at(tab, 280.0, 215.0)
  move_to(tab, 120.0, 250.0)
  wait(3s)
  expect is_watery(color_at(tab, 130.0, 230.0)) and not is_watery(color_at(tab, 280.0, 215.0))
  expect news(tab) == "No finger has ballooned."
}

test "an interrupted touch lets go, but a second finger lifting doesn't" {
  set_time_limit(120s)
  tab = with_glove(thin(:thumb), 12_000)
  (x, y) = (280.0 * scale(tab), 215.0 * scale(tab))
  tab.finger_down(canvas, x, y)
  tab.cancel_touch()
  wait(2s)
  expect news(tab) == "No finger has ballooned."
  tab.finger_down(canvas, x, y)
  tab.finger_down(canvas, x + 150.0, y, finger: 2)
  tab.finger_up(finger: 2)
  wait(2s)
  expect news(tab) == "Look at the thumb go!"
}

test "a stray touch that's interrupted doesn't end the mouse's squeeze" {
  set_time_limit(120s)
  tab = with_glove(thin(:thumb), 12_000)
  press_at(tab, 280.0, 215.0)
  tab.finger_down(canvas, 430.0 * scale(tab), 215.0 * scale(tab))
  tab.cancel_touch()
  wait(2s)
  expect news(tab) == "Look at the thumb go!"
}

// README.md's example is this test, press for press.
test "a soaped ring finger has the lowest figure at the brim, and takes about 7,000 drops" {
  set_time_limit(120s)
  tab = with_glove(thin(:ring), 16_000)
  expect figures(tab) == "never, 3.7 kPa, 3.8 kPa, 3.5 kPa, 2.2 kPa, 4.7 kPa"
  squeeze(tab)
  expect news(tab) == "Look at the ring finger go!" and 6900 < shares(tab)[4] < 7100
}

test "six dips give five coats, and the middle finger of that glove balloons" {
  set_time_limit(120s)
  tab = open_page()
  for _ in 0..6 { dip(tab) }
  expect coats_shown(tab) == "5 coats, 5 coats, 5 coats, 5 coats, 5 coats, 5 coats"
  tab.click("Peel it off")
  wait(1500ms)
  fill_and_knot(tab, 16_000)
  expect figures(tab) == "never, 5.2 kPa, 5.5 kPa, 5.1 kPa, 5.8 kPa, 6.7 kPa"
  squeeze(tab)
  expect news(tab) == "Look at the middle finger go!"
}
