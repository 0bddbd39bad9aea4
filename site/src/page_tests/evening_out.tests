// The "Even it out" button, as a player uses it.
import test_tabs { BrowserTab, css, wait }
import ./player {
  color_at, figures, fill_and_knot, is_watery, make_glove, move_to, news, one_coat, open_page,
  press_at, shares, squeeze, thin, with_glove,
}

with test_tabs

const no_balloon = "No finger has ballooned."
const ring_balloon = "Look at the ring finger go!"

fn expect_fingers(tab: BrowserTab, drops: [Int]) {
  now = shares(tab)
  for i, wanted in drops { expect (now[i + 1] - wanted).abs() <= 30 }
  expect now.sum() == 16_000
}

test "one press shrinks the balloon and gives the same glove back, with its tricks" {
  set_time_limit(120s)
  tab = with_glove(thin(:ring), 16_000)
  (first, first_figures) = (shares(tab)[1..].list(), figures(tab))
  expect_fingers(tab, [613, 633, 775, 653, 366])
  squeeze(tab)
  expect 6900 < shares(tab)[4] < 7100 and is_watery(color_at(tab, 295.0, 400.0))
  tab.click("Even it out")
  wait(500ms)
  expect 3500 < shares(tab)[4] < 5000
  wait(2500ms)
  expect news(tab) == no_balloon and not is_watery(color_at(tab, 295.0, 400.0))
  wait(7s)
  expect_fingers(tab, first)
  expect figures(tab) == first_figures
  expect tab.texts(css(".done span")) == ["Leave a balloon"]
  squeeze(tab)
  expect news(tab) == ring_balloon
}

test "pressing it twice, or with no balloon, does no harm" {
  set_time_limit(120s)
  tab = open_page()
  make_glove(tab, one_coat)
  fill_and_knot(tab, 16_000)
  squeeze(tab)
  expect news(tab) == "Look at the middle finger go!"
  tab.click("Even it out")
  for tenths in 1..=105 {
    wait(100ms)
    if tenths == 5 { tab.click("Even it out") }
    expect news(tab) is "Look at the middle finger go!" | "No finger has ballooned."
  }

  expect_fingers(tab, [625, 669, 827, 605, 380])
  tab.click("Even it out")
  wait(10s)
  expect_fingers(tab, [625, 669, 827, 605, 380])
}

test "it ends a squeeze, and no balloon comes back" {
  set_time_limit(120s)
  tab = with_glove(thin(:ring), 16_000)
  tab.click("Squeeze")
  wait(2s)
  expect news(tab) == ring_balloon
  tab.click("Even it out")
  wait(3s)
  for _ in 0..20 {
    expect news(tab) == no_balloon
    wait(500ms)
  }

  // Nor was the balloon ever left alone.
  expect tab.is_visible("Tricks: 0 of 6")
}

test "a squeeze takes over from it" {
  set_time_limit(120s)
  tab = with_glove(thin(:ring), 16_000)
  squeeze(tab)
  tab.click("Even it out")
  wait(200ms)
  squeeze(tab)
  expect news(tab) == ring_balloon
}

test "taking hold of the glove takes over from it" {
  set_time_limit(120s)
  tab = with_glove(thin(:ring), 16_000)
  squeeze(tab)
  tab.click("Even it out")
  wait(200ms)
  press_at(tab, 280.0, 190.0)
  move_to(tab, 200.0, 190.0)
  wait(3s)
  expect news(tab) == ring_balloon and is_watery(color_at(tab, 200.0, 190.0))
}

test "a pointer that was already down doesn't interrupt it, by lifting or by slipping" {
  set_time_limit(120s)
  tab = with_glove(thin(:ring), 16_000)
  press_at(tab, 280.0, 215.0)
  wait(2500ms)
  expect news(tab) == ring_balloon
  tab.press_in("Even it out", "enter")
  wait(200ms)
  if each(false, true) { tab.pointer_up() } else { move_to(tab, 280.0, 240.0) }
  wait(2800ms)
  expect news(tab) == no_balloon
}

test "a dropped glove is evened out where it lies" {
  set_time_limit(120s)
  tab = with_glove(thin(:ring), 16_000)
  squeeze(tab)
  tab.click("Drop")
  wait(3s)
  expect news(tab) == ring_balloon
  tab.click("Even it out")
  wait(3s)
  expect news(tab) == no_balloon and tab.is_visible("Hang up")
  expect not is_watery(color_at(tab, 280.0, 215.0))
  expect [200.0, 280.0, 360.0].any(x => is_watery(color_at(tab, x, 420.0)))
}
