// Dropping the glove, and hanging it up again.
import test_tabs { wait }
import ./player {
  color_at, fill_and_knot, is_watery, make_glove, open_page, shares, squeeze, thin, with_glove,
}

with test_tabs

test "a dropped glove can be hung up again" {
  set_time_limit(120s)
  tab = with_glove(thin(:thumb), 12_000)
  tab.click("Drop")
  wait(1500ms)
  expect not is_watery(color_at(tab, 280.0, 215.0))
  tab.click("Hang up")
  wait(6s)
  expect is_watery(color_at(tab, 280.0, 215.0)) and shares(tab).sum() == 12_000
}

test "half a minute after a drop, the drops have stopped changing" {
  set_time_limit(240s)
  tab = open_page()
  make_glove(tab, thin(:middle))
  fill_and_knot(tab, 16_000)
  squeeze(tab)
  tab.click("Drop")
  wait(30s)
  drops = shares(tab)
  for _ in 0..10 {
    wait(200ms)
    expect shares(tab) == drops and drops.sum() == 16_000
  }
}
