// The tricks and their hints, as a player follows them.
import test_tabs { BrowserTab, css, wait }
import ./player {
  banded, canvas, fill_and_knot, is_in_view, make_glove, news, one_coat, open_page, shares, thin,
  with_glove,
}
import ../rules/mold { Finger }
import ../world/tricks { Trick }

with test_tabs

// The little finger balloons first and is banded, and then another joins it.
fn do_five_tricks(tab: BrowserTab) {
  make_glove(tab, thin(:little))
  fill_and_knot(tab, 16_000)
  tab.click("Squeeze")
  while not tab.texts(css(".done span")).has("Balloon the pinky") { wait(100ms) }
  tab.click("Band the little finger")
  tab.click("Squeeze")
  wait(5s)
  tab.click("Slap")
  wait(2s)
}

fn expect_the_last_hint(tab: BrowserTab, step: Str) {
  expect tab.texts(css(".steps [aria-current=true]")) == [step]
  expect tab.texts(css(".hint")) == [Trick.trio.hint]
  expect is_in_view(tab, css("h1"), 1280.0, 800.0) and is_in_view(tab, css(".hint"), 1280.0, 800.0)
  hint = tab.bounding_box(css(".next-trick"))
  for other in [canvas, css(".panel"), css(".toasts")] {
    expect not hint.overlaps(tab.bounding_box(other))
  }
}

test "the whole hint for three at once shows while dipping, filling and squeezing" {
  set_time_limit(240s)
  tab = open_page()
  tab.resize(1280, 800)
  do_five_tricks(tab)
  expect tab.is_visible("Tricks: 5 of 6")
  tab.click("Dip a new glove")
  expect_the_last_hint(tab, "Dip")
  make_glove(tab, one_coat)
  expect_the_last_hint(tab, "Fill")
  fill_and_knot(tab, 16_000)
  expect_the_last_hint(tab, "Squeeze")
}

test "a trick is ticked once however often it's done, and the hint moves on" {
  set_time_limit(120s)
  tab = with_glove(thin(:little), 12_000)
  expect tab.is_visible("Tricks: 0 of 6")
  tab.click("Squeeze")
  wait(5s)
  expect tab.is_visible("Trick done: Leave a balloon")
  tab.click("Slap")
  wait(2s)
  expect tab.texts(css(".done span")) == ["Leave a balloon", "Squeak the duck", "Balloon the pinky"]
  expect tab.is_visible("Tricks: 3 of 6")
  expect tab.texts(css(".hint")) == ["Put a band on a finger while it's swollen."]
}

fn expect_glove(tab: BrowserTab, drops: Int, bands: [Finger]) {
  expect tab.is_visible("{drops.with_commas()} drops, knotted in") and shares(tab).sum() == drops
  expect banded(tab) == Finger.all.filter(finger => bands.has(finger))
}

test "following the hint does three at once, and the glove is still there with its knot and bands" {
  set_time_limit(240s)
  tab = open_page()
  make_glove(tab, [2, 2, 1, 2, 2, 1])
  fill_and_knot(tab, 16_000)

  // Each turn is a tenth of a second, and a band goes on five turns after its finger balloons.
  var swollen_for = [0; 5], bands = List<Finger>()
  for turn in 0..60 {
    if turn % 20 == 0 { tab.click("Squeeze") }
    wait(100ms)
    headline = news(tab)
    for i, finger in Finger.all {
      if swollen_for[i] == 5 {
        tab.click("Band the {finger.label}")
        bands.push(finger)
      }

      if swollen_for[i] > 0 or headline.contains(finger.label) { swollen_for[i] += 1 }
    }
  }

  expect tab.texts(css(".done span")).has("Three at once") and bands.size == 3
  expect_glove(tab, 16_000, bands)

  // It outlasts the news of the trick too, and the tricks that come after it.
  wait(4s)
  tab.click("Slap")
  wait(2s)
  expect tab.texts(css(".done span")).has("Squeak the duck")
  expect_glove(tab, 16_000, bands)
}
