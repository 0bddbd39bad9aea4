// "Spill some out", as a player uses it.
import test_tabs { BrowserTab, css, wait }
import ./player {
  banded, fill_and_knot, fill_for, make_glove, news, one_coat, open_page, shares, squeeze, thin,
  total, with_glove,
}

with test_tabs

fn untie_and_spill(tab: BrowserTab) {
  tab.click("Untie it")
  wait(500ms)
  tab.click("Spill some out")
  wait(10s)
}

test "it empties the glove, with or without a balloon, and the glove can be used again" {
  set_time_limit(120s)
  tab = with_glove(thin(:ring), 12_000)
  if each(true, false) {
    squeeze(tab)
    expect 6800 < shares(tab)[4] < 7000
  }

  untie_and_spill(tab)
  expect tab.texts(css(".total, .advice")) == ["0 drops", "It's empty."]
  expect tab.is_disabled("Spill some out")
  fill_and_knot(tab, 16_000)
  squeeze(tab)
  expect news(tab) == "Look at the ring finger go!"
}

test "it leaves just what a band seals" {
  set_time_limit(120s)
  tab = with_glove(thin(:ring), 12_000)
  squeeze(tab)
  tab.click("Band the ring finger")
  sealed = shares(tab)[4]
  untie_and_spill(tab)
  expect total(tab) == "{sealed.with_commas()} drops"
  expect tab.is_disabled("Spill some out")
  tab.click("Knot the wrist")
  wait(1s)
  expect shares(tab) == [0, 0, 0, 0, sealed, 0] and sealed > 6800
  expect banded(tab) == [:ring]
}

test "it works when all the water is in the fingers, and stops when it's told to" {
  set_time_limit(120s)
  tab = open_page()
  make_glove(tab, one_coat)
  fill_for(tab, 500ms)
  wait(2s)
  tab.click("Spill some out")
  wait(200ms)
  tab.click("Stop spilling")
  wait(2s)

  // The first of those 120 ticks only brought water to the palm.
  expect total(tab) == "905 drops" and tab.is_enabled("Spill some out")
}
