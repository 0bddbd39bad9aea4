// "Spill some out", as a player uses it.
import test_tabs { BrowserTab, css, wait }
import ./player {
  banded, figures, fill, fill_and_knot, fill_for, make_glove, news, one_coat, open_page, shares,
  squeeze, start_game, thin, total, with_glove,
}
import ../rules/mold { Finger }

with test_tabs

fn untie_and_spill(tab: BrowserTab) {
  tab.click("Untie it")
  wait(500ms)
  tab.click("Spill some out")
  wait(10s)
}

test "it empties the glove, with or without a balloon, and the glove can be used again" {
  set_time_limit(120s)
  tab = with_glove(thin(:ring), 12_000)
  if each(true, false) {
    squeeze(tab)
    expect 6800 < shares(tab)[4] < 7000
  }

  untie_and_spill(tab)
  expect tab.texts(css(".total, .advice")) == ["0 drops", "It's empty."]
  expect tab.is_disabled("Spill some out")
  fill_and_knot(tab, 16_000)
  squeeze(tab)
  expect news(tab) == "Look at the ring finger go!"
}

test "it leaves just what a band seals" {
  set_time_limit(120s)
  tab = with_glove(thin(:ring), 12_000)
  squeeze(tab)
  tab.click("Band the ring finger")
  sealed = shares(tab)[4]
  untie_and_spill(tab)
  expect total(tab) == "{sealed.with_commas()} drops"
  expect tab.is_disabled("Spill some out")
  tab.click("Knot the wrist")
  wait(1s)
  expect shares(tab) == [0, 0, 0, 0, sealed, 0] and sealed > 6800
  expect banded(tab) == [:ring]
}

test "it works when all the water is in the fingers, and stops when it's told to" {
  set_time_limit(120s)
  tab = open_page()
  make_glove(tab, one_coat)
  fill_for(tab, 500ms)
  wait(2s)
  tab.click("Spill some out")
  wait(200ms)
  tab.click("Stop spilling")
  wait(2s)

  // The first of those 120 ticks only brought water to the palm.
  expect total(tab) == "905 drops" and tab.is_enabled("Spill some out")
}

test "knotting the wrist stops it, and untying doesn't start it again" {
  set_time_limit(120s)
  tab = open_page()
  make_glove(tab, thin(:ring))
  fill(tab, 16_000)
  tab.click("Spill some out")
  wait(1s)
  tab.click("Knot the wrist")
  wait(3s)
  expect tab.is_visible("13,000 drops, knotted in") and shares(tab).sum() == 13_000
  squeeze(tab)
  expect news(tab) == "Look at the ring finger go!"
  tab.click("Untie it")
  wait(3s)
  expect total(tab) == "13,000 drops" and tab.is_visible("Spill some out")
}

// An open glove that had 12,000 drops a second ago, and is still spilling.
fn left_spilling() -> BrowserTab {
  tab = open_page()
  make_glove(tab, one_coat)
  fill(tab, 12_000)
  tab.click("Spill some out")
  wait(1s)
  expect total(tab) == "9,000 drops" and tab.is_visible("Stop spilling")
  tab
}

test "running the faucet stops it" {
  set_time_limit(120s)
  tab = left_spilling()
  tab.click("Run the faucet")
  expect tab.is_visible("Spill some out")
  wait(2s)
  expect total(tab) == "15,000 drops"
}

test "starting a game stops it" {
  set_time_limit(120s)
  tab = left_spilling()
  start_game(tab, " 0042 ")
  expect tab.is_visible("Game 42")
  tab.click("Back to my glove")
  wait(2s)
  expect total(tab) == "9,000 drops" and tab.is_visible("Spill some out")
}

test "with all five fingers banded, a squeeze moves nothing and only the palm spills" {
  set_time_limit(120s)
  tab = open_page()
  tab.click("Skip to a filled glove")
  wait(3s)
  for finger in Finger.all { tab.click("Band the {finger.label}") }
  expect figures(tab) == "never, sealed, sealed, sealed, sealed, sealed"
  drops = shares(tab)
  squeeze(tab)
  expect shares(tab) == drops and news(tab) == "No finger has ballooned."
  untie_and_spill(tab)
  expect total(tab) == "{drops[1..].sum().with_commas()} drops"
  expect tab.is_disabled("Spill some out")
}
