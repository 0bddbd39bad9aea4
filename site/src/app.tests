// The page as a whole. Its other tests are in page_tests, in a file for each subject.
import test_tabs { css, wait }
import ./page_tests/player { call, coats_shown, news, open_page, shares, start_game }

with test_tabs

test "a ready-made glove balloons at its first squeeze, and a new one starts from a bare mold" {
  set_time_limit(120s)
  tab = open_page()
  tab.click("Skip to a filled glove")
  wait(3s)
  expect tab.texts(css(".steps [aria-current=true]")) == ["Squeeze"]
  expect shares(tab).sum() == 14_000 and news(tab) == "No finger has ballooned."
  tab.press_in("Squeeze the palm", "enter")
  wait(5s)
  expect shares(tab).sum() == 14_000 and shares(tab)[1..].count(drops => drops > 3000) == 1
  tab.click("Dip a new glove")
  expect coats_shown(tab) == "bare, bare, bare, bare, bare, bare"
}

test "it survives being used at random" {
  set_time_limit(240s)
  tab = open_page()
  tab.set_frame_rate(2)
  tab.click("Skip to a filled glove")
  tab.run_random_steps(40)
}

test "a game survives being played at random" {
  set_time_limit(240s)
  tab = open_page()
  start_game(tab, "")
  call(tab, :thumb)
  tab.set_frame_rate(2)
  tab.run_random_steps(40)
}
