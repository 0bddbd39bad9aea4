// Putting bands on and taking them off.
import test_tabs { BrowserTab, css, wait }
import ./player {
  banded, color_at, fill_for, make_glove, move_to, news, one_coat, open_page, press_at, shares, tap,
  thin, with_glove,
}
import ../rules/mold { Finger }

with test_tabs

// For each finger from the thumb, its drops if it has a band.
fn sealed_shares(tab: BrowserTab) -> List<Int?> {
  (drops, bands) = (shares(tab), banded(tab))
  Finger.all.map(finger => if bands.has(finger) { some(drops[Int(finger) + 1]) } else { none })
}

fn drag_band_to(tab: BrowserTab, x: F64, y: F64) {
  press_at(tab, 64.0, 92.0)
  move_to(tab, x, y)
  tab.pointer_up()
}

test "a band keeps a balloon's every drop through a squeeze, until it's taken off" {
  set_time_limit(120s)
  tab = with_glove(thin(:ring), 12_000)
  tab.click("Squeeze")
  wait(2s)
  tab.click("Band the ring finger")
  sealed = shares(tab)[4]
  tab.click("Squeeze the ring finger")
  wait(2s)
  expect sealed > 5000 and shares(tab)[4] == sealed and shares(tab).sum() == 12_000
  tab.click("Band the ring finger")
  wait(2s)
  expect news(tab) == "No finger has ballooned."
}

test "a band is dragged onto a finger and nowhere else, and is tapped off" {
  set_time_limit(120s)
  tab = with_glove(thin(:ring), 12_000)
  drag_band_to(tab, 280.0, 215.0)
  drag_band_to(tab, 450.0, 300.0)
  expect banded(tab) == []
  drag_band_to(tab, 275.0, 325.0)
  expect banded(tab) == [:middle]
  wait(200ms)
  band = color_at(tab, 275.0, 286.0)
  expect band.r > 2 * band.g and band.r > 2 * band.b
  tap(tab, 275.0, 286.0)
  expect banded(tab) == []
}

test "a press beside a band leaves it on, and a drag from a bare finger brings no band" {
  set_time_limit(120s)
  tab = with_glove(thin(:ring), 12_000)
  press_at(tab, 275.0, 286.0)
  move_to(tab, 275.0, 325.0)
  tab.pointer_up()
  expect banded(tab) == []
  tab.click("Band the middle finger")
  for y in [215.0, 260.0, 312.0] {
    tap(tab, 275.0, y)
    expect banded(tab) == [:middle]
  }
}

test "a tap on the end of a band takes off that band, and not the next finger's" {
  set_time_limit(120s)
  tab = open_page()
  make_glove(tab, one_coat)
  fill_for(tab, 500ms)
  tab.click("Knot the wrist")
  for finger in ["middle", "ring"] { tab.click("Band the {finger} finger") }
  wait(6s)
  end = color_at(tab, 293.0, 223.0)
  expect end.r > 2 * end.g and end.r > 2 * end.b
  tap(tab, 291.0, 223.0)
  expect banded(tab) == [:middle]
}

test "a button's squeeze goes on while a band is dragged into place" {
  set_time_limit(120s)
  tab = with_glove(thin(:thumb), 12_000)
  tab.click("Squeeze")
  drag_band_to(tab, 275.0, 325.0)
  wait(2500ms)
  expect banded(tab) == [:middle] and news(tab) == "Look at the thumb go!"
}

test "bands and their shares outlast every other button, and a new knot" {
  set_time_limit(120s)
  tab = open_page()
  tab.click("Skip to a filled glove")
  wait(1s)
  drops = shares(tab)
  for finger in ["thumb", "ring finger"] { tab.click("Band the {finger}") }
  sealed: List<Int?> = [drops[1], none, none, drops[4], none]
  for button in ["Sound", "Squeeze", "Squeeze the thumb", "Wave", "Slap", "Drop", "Hang up"] {
    tab.click(button)
    wait(300ms)
    expect sealed_shares(tab) == sealed and shares(tab).sum() == 14_000
  }

  tab.click("Untie it")
  wait(1s)
  tab.click("Spill some out")
  wait(1s)
  tab.click("Knot the wrist")
  expect sealed_shares(tab) == sealed and shares(tab).sum() == 11_000
}
