// The page in windows of any size.
import test_tabs { BrowserTab, css, wait }
import ./player { canvas, open_page, press_at, scoreboard, start_game }

with test_tabs

fn expect_a_scene(tab: BrowserTab, height: Int) {
  scene = tab.bounding_box(canvas)
  expect scene.width >= 160.0 and scene.height <= F64(height)
  expect not tab.overflows_horizontally(css("html"))
}

test "a small, wide window has a scene in each step, and a finger to tap in the game" {
  set_time_limit(120s)
  tab = open_page()
  (width, height) = each((412, 380), (427, 267), (500, 480), (568, 320), (320, 200))
  tab.resize(width, height)
  for button in ["Skip to a filled glove", "Untie it", "Dip a new glove"] {
    expect_a_scene(tab, height)
    hint = tab.bounding_box(css(".next-trick"))
    expect not tab.overflows_horizontally(css(".next-trick"))
    for other in [css("header"), css(".panel"), canvas] {
      expect not hint.overlaps(tab.bounding_box(other))
    }

    tab.press_in(button, "enter")
  }

  start_game(tab, "7313")
  wait(1s)
  expect_a_scene(tab, height)
  press_at(tab, 315.0, 345.0)
  tab.pointer_up()
  wait(3200ms)
  expect scoreboard(tab) == "Game 7313, Round 1 of 10, Score 1"
}
