// The next trick's hint, as a player reads it.
import test_tabs { BrowserTab, css, wait }
import ./player { canvas, fill_and_knot, is_in_view, make_glove, one_coat, open_page, thin }
import ./world/tricks { Trick }

with test_tabs

// The little finger balloons first and is banded, and then another joins it.
fn do_five_tricks(tab: BrowserTab) {
  make_glove(tab, thin(:little))
  fill_and_knot(tab, 16_000)
  tab.click("Squeeze")
  while not tab.texts(css(".done span")).has("Balloon the pinky") { wait(100ms) }
  tab.click("Band the little finger")
  tab.click("Squeeze")
  wait(5s)
  tab.click("Slap")
  wait(2s)
}

fn expect_the_last_hint(tab: BrowserTab, step: Str) {
  expect tab.texts(css(".steps [aria-current=true]")) == [step]
  expect tab.texts(css(".hint")) == [Trick.trio.hint]
  expect is_in_view(tab, css("h1"), 1280.0, 800.0) and is_in_view(tab, css(".hint"), 1280.0, 800.0)
  hint = tab.bounding_box(css(".next-trick"))
  for other in [canvas, css(".panel"), css(".toasts")] {
    expect not hint.overlaps(tab.bounding_box(other))
  }
}

test "the whole hint for three at once shows while dipping, filling and squeezing" {
  set_time_limit(240s)
  tab = open_page()
  tab.resize(1280, 800)
  do_five_tricks(tab)
  expect tab.is_visible("Tricks: 5 of 6")
  tab.click("Dip a new glove")
  expect_the_last_hint(tab, "Dip")
  make_glove(tab, one_coat)
  expect_the_last_hint(tab, "Fill")
  fill_and_knot(tab, 16_000)
  expect_the_last_hint(tab, "Squeeze")
}
