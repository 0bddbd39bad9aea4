// The page in windows of any size.
import test_tabs { BoundingBox, BrowserTab, css, open_blank_tab, wait }
import ./player { Screen, canvas, go_to, open_page, scoreboard, start_game, tap }

with test_tabs

fn expect_a_scene(tab: BrowserTab, height: Int) {
  scene = tab.bounding_box(canvas)
  expect scene.width >= 160.0 and scene.height <= F64(height)
  expect not tab.overflows_horizontally(css("html"))
}

test "a small, wide window has a scene in each step, and a finger to tap in the game" {
  set_time_limit(120s)
  tab = open_page()
  (width, height) = each((412, 380), (427, 267), (500, 480), (568, 320), (320, 200))
  tab.resize(width, height)
  for button in ["Skip to a filled glove", "Untie it", "Dip a new glove"] {
    expect_a_scene(tab, height)
    hint = tab.bounding_box(css(".next-trick"))
    expect not tab.overflows_horizontally(css(".next-trick"))
    for other in [css("header"), css(".panel"), canvas] {
      expect not hint.overlaps(tab.bounding_box(other))
    }

    tab.press_in(button, "enter")
  }

  start_game(tab, "7313")
  wait(1s)
  expect_a_scene(tab, height)
  tap(tab, 315.0, 345.0)
  wait(3200ms)
  expect scoreboard(tab) == "Game 7313, Round 1 of 10, Score 1"
}

const controls = css("main :is(button, input)")

// Each piece of text that isn't inside another.
const writing = css(
  "main :is(h1, h2, h3, p, small, li, figcaption, button, input, th, td):not(:is(button, li, td) *)"
)

fn expect_no_overlap(tab: BrowserTab) {
  expect not tab.overflows_horizontally(writing)

  // Neighbors in a table may share a fraction of a pixel.
  boxes = tab.bounding_boxes(writing).map(box => {
    BoundingBox { ..box, width: box.width - 0.5, height: box.height - 0.5 }
  })

  for i, box in boxes { expect boxes[..i].filter(other => other.overlaps(box)) == [] }
}

// How much of the window's height the scene takes from the panel, however far that's scrolled.
fn covered_by_the_scene(tab: BrowserTab) -> F64 {
  if tab.bounding_box(css(".panel")).x > tab.bounding_box(canvas).x { return 0.0 }
  tab.scroll_by(css("html"), 0.0, 5000.0)
  scene = tab.bounding_box(canvas)
  max(scene.y + scene.height, 0.0)
}

fn expect_controls_in_reach(tab: BrowserTab, width: Int, height: Int) {
  room = F64(height) - covered_by_the_scene(tab)
  expect not tab.overflows_horizontally(css(".panel, .panel div"))
  for box in tab.bounding_boxes(controls) {
    expect 0.0 <= box.x <= F64(width) - box.width and box.height <= room
  }
}

// These lie on both sides of each size at which the layout changes.
const widths = [320, 360, 412, 479, 480, 500, 579, 580, 700, 960, 961, 2560]
const heights = [200, 231, 267, 319, 320, 380, 480, 800, 1440]

test "any window from 320 by 200 has a scene, legible text and every control in reach" {
  set_time_limit(600s)
  tab = open_blank_tab()
  if each(false, true) { tab.add_touch_screen() }
  tab.visit("/")
  go_to(tab, each(Screen.all))
  for width in widths {
    for height in heights {
      tab.resize(width, height)
      expect_a_scene(tab, height)
      expect_no_overlap(tab)
      expect_controls_in_reach(tab, width, height)
    }
  }
}
