// The player's glove stays, with its knot and bands, until they change them or start over.
import test_tabs { BrowserTab, css, wait }
import ./player { banded, fill_and_knot, make_glove, news, open_page, shares }
import ./rules/mold { Finger }

with test_tabs

fn expect_glove(tab: BrowserTab, drops: Int, bands: [Finger]) {
  expect tab.is_visible("{drops.with_commas()} drops, knotted in") and shares(tab).sum() == drops
  expect banded(tab) == Finger.all.filter(finger => bands.has(finger))
}

test "following the hint does three at once, and the glove is still there with its knot and bands" {
  set_time_limit(240s)
  tab = open_page()
  make_glove(tab, [2, 2, 1, 2, 2, 1])
  fill_and_knot(tab, 16_000)

  // Each turn is a tenth of a second, and a band goes on five turns after its finger balloons.
  var swollen_for = [0; 5], bands = List<Finger>()
  for turn in 0..60 {
    if turn % 20 == 0 { tab.click("Squeeze") }
    wait(100ms)
    headline = news(tab)
    for i, finger in Finger.all {
      if swollen_for[i] == 5 {
        tab.click("Band the {finger.label}")
        bands.push(finger)
      }

      if swollen_for[i] > 0 or headline.contains(finger.label) { swollen_for[i] += 1 }
    }
  }

  expect tab.texts(css(".done span")).has("Three at once") and bands.size == 3
  expect_glove(tab, 16_000, bands)

  // It outlasts the news of the trick too, and the tricks that come after it.
  wait(4s)
  tab.click("Slap")
  wait(2s)
  expect tab.texts(css(".done span")).has("Squeak the duck")
  expect_glove(tab, 16_000, bands)
}
