// The table's "Gives at" column, as a player reads it.
import test_tabs { BrowserTab, css, wait }
import ./player { figures, news, three_coats, with_glove }

with test_tabs

const even_figures = "never, 3.7 kPa, 3.9 kPa, 3.5 kPa, 4.0 kPa, 4.8 kPa"

test "an even glove's middle finger has the lowest figure and balloons, and no figure moves" {
  set_time_limit(120s)
  tab = with_glove(three_coats, 14_100)
  expect figures(tab) == even_figures
  expect tab.is_visible("The finger with the lowest figure goes first.")
  for button in ["Squeeze", "Wave"] {
    tab.click(button)
    for _ in 0..8 {
      wait(500ms)
      expect figures(tab) == even_figures
    }

    expect news(tab) == "Look at the middle finger go!"
  }
}

test "a banded finger is sealed until its band comes off, and the next lowest balloons" {
  set_time_limit(120s)
  tab = with_glove(three_coats, 14_100)
  tab.click("Band the middle finger")
  expect figures(tab) == "never, 3.7 kPa, 3.9 kPa, sealed, 4.0 kPa, 4.8 kPa"
  tab.click("Squeeze")
  wait(3s)
  expect news(tab) == "Look at the thumb go!"
  tab.click("Band the middle finger")
  expect figures(tab) == even_figures
}
