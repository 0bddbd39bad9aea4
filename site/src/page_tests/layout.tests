// What fits where, in windows of any size.
import test_tabs { BoundingBox, BrowserTab, css, open_blank_tab, wait }
import ./player {
  Destination, call, canvas, fill_and_knot, go_to, is_in_view, make_glove, one_coat, open_page,
  scoreboard, start_game, tap, verdict,
}
import ../rules/mold { Finger }
import ../world/puzzle { deal, ranked }

with test_tabs

fn expect_a_scene(tab: BrowserTab, height: Int) {
  scene = tab.bounding_box(canvas)
  expect scene.width >= 160.0 and scene.height <= F64(height)
  expect not tab.overflows_horizontally(css("html"))
}

test "a small, wide window has a scene in each step, and a finger to tap in the game" {
  set_time_limit(120s)
  tab = open_page()
  (width, height) = each((412, 380), (427, 267), (500, 480), (568, 320), (320, 200))
  tab.resize(width, height)
  for button in ["Skip to a filled glove", "Untie it", "Dip a new glove"] {
    expect_a_scene(tab, height)
    hint = tab.bounding_box(css(".next-trick"))
    expect not tab.overflows_horizontally(css(".next-trick"))
    for other in [css("header"), css(".panel"), canvas] {
      expect not hint.overlaps(tab.bounding_box(other))
    }

    tab.press_in(button, "enter")
  }

  start_game(tab, "7313")
  wait(1s)
  expect_a_scene(tab, height)
  tap(tab, 315.0, 345.0)
  wait(3200ms)
  expect scoreboard(tab) == "Game 7313, Round 1 of 10, Score 1"
}

const controls = css("main :is(button, input)")

// Each piece of text that isn't inside another.
const writing = css(
  "main :is(h1, h2, h3, p, small, li, figcaption, button, input, th, td):not(:is(button, li, td) *)"
)

fn expect_no_overlap(tab: BrowserTab) {
  expect not tab.overflows_horizontally(writing)

  // Neighbors in a table may share a fraction of a pixel.
  boxes = tab.bounding_boxes(writing).map(box => {
    BoundingBox { ..box, width: box.width - 0.5, height: box.height - 0.5 }
  })

  for i, box in boxes { expect boxes[..i].filter(other => other.overlaps(box)) == [] }
}

// How much of the window's height the scene takes from the panel, however far that's scrolled.
fn covered_by_the_scene(tab: BrowserTab) -> F64 {
  if tab.bounding_box(css(".panel")).x > tab.bounding_box(canvas).x { return 0.0 }
  tab.scroll_by(css("html"), 0.0, 5000.0)
  scene = tab.bounding_box(canvas)
  max(scene.y + scene.height, 0.0)
}

fn expect_controls_in_reach(tab: BrowserTab, width: Int, height: Int) {
  room = F64(height) - covered_by_the_scene(tab)
  expect not tab.overflows_horizontally(css(".panel, .panel div"))
  for box in tab.bounding_boxes(controls) {
    expect 0.0 <= box.x <= F64(width) - box.width and box.height <= room
  }
}

// These lie on both sides of each size at which the layout changes.
const widths = [320, 360, 412, 479, 480, 500, 579, 580, 700, 960, 961, 2560]
const heights = [200, 231, 267, 319, 320, 380, 480, 800, 1440]

test "any window from 320 by 200 has a scene, legible text and every control in reach" {
  set_time_limit(600s)
  tab = open_blank_tab()
  if each(false, true) { tab.add_touch_screen() }
  tab.visit("/")
  go_to(tab, each(Destination.all))
  for width in widths {
    for height in heights {
      tab.resize(width, height)
      expect_a_scene(tab, height)
      expect_no_overlap(tab)
      expect_controls_in_reach(tab, width, height)
    }
  }
}

test "it fits a small phone" {
  tab = open_page()
  tab.resize(360, 700)
  expect not tab.overflows_horizontally(css("html"))
  tab.click("Skip to a filled glove")
  expect not tab.overflows_horizontally(css("html"))
  expect not tab.overflows_horizontally(css(".gauges"))
}

test "going back up to Drop with the keyboard brings it out from under the scene" {
  tab = open_page()
  tab.resize(700, 800)
  tab.click("Skip to a filled glove")
  tab.focus("Dip a new glove")
  for _ in 0..20 {
    if not tab.is_focused("Drop") { tab.press("shift+tab") }
  }

  (button, scene) = (tab.bounding_box("Drop"), tab.bounding_box(canvas))
  expect tab.is_focused("Drop") and button.y >= scene.y + scene.height
}

test "in any shape of window, the scene never covers the control that has the focus" {
  set_time_limit(240s)
  tab = open_page()
  tab.set_frame_rate(2)
  (width, height) = each((360, 560), (700, 800), (900, 950), (800, 380))
  tab.resize(width, height)
  focus = css(".panel :focus")
  for last_control in ["Skip to a filled glove", "Untie it", "Dip a new glove"] {
    tab.focus(last_control)
    while tab.count(focus) == 1 {
      expect not tab.bounding_box(focus).overlaps(tab.bounding_box(canvas))
      tab.press("shift+tab")
    }

    tab.press_in(last_control, "enter")
  }
}

test "a newcomer is told what the game is, and the words push nothing out of either window" {
  set_time_limit(120s)
  tab = open_page()
  expect tab.texts(css(".about")) == ["It's a guessing game. You can leave the number out."]

  // These are the lowest things that fit, on the first screen and then with a filled glove.
  (width, first, filled) =
    each((1280, css(".hint"), css("h3")), (390, "Soap the palm", css(".news")))
  tab.resize(width, 800)
  for target in [css(".about"), first] { expect is_in_view(tab, target, F64(width), 800.0) }
  tab.click("Skip to a filled glove")
  tab.focus("Sound")
  for target in [css("h1"), filled] { expect is_in_view(tab, target, F64(width), 800.0) }
}

test "the news of a trick doesn't cover the chart" {
  set_time_limit(120s)
  tab = open_page()
  (width, height) = each((390, 800), (360, 700), (1280, 800))
  tab.resize(width, height)
  tab.click("Skip to a filled glove")
  tab.click("Squeeze")
  wait(5s)
  expect tab.is_visible("Trick done: Leave a balloon")
  expect not tab.bounding_box(css(".toasts")).overlaps(tab.bounding_box(css(".hump svg")))
}

fn expect_a_row_in_view(tab: BrowserTab, width: Int, cord: Str) {
  for button in ["Squeeze", "Wave", "Slap", cord, "Even it out"] {
    box = tab.bounding_box(button)
    expect is_in_view(tab, button, F64(width), 800.0) and not box.overlaps(tab.bounding_box(canvas))
    expect box.y == tab.bounding_box("Squeeze").y
  }
}

test "Even it out needs no scrolling in either window, however the glove was made" {
  set_time_limit(120s)
  tab = open_page()
  width = each(1280, 390)
  tab.resize(width, 800)
  if each(false, true) {
    tab.click("Skip to a filled glove")
  } else {
    make_glove(tab, one_coat)
    fill_and_knot(tab, 16_000)
  }

  wait(200ms)
  expect_a_row_in_view(tab, width, "Drop")
  tab.click("Drop")
  expect_a_row_in_view(tab, width, "Hang up")
}

fn tab_to(tab: BrowserTab, target: Str, key: Str = "tab") {
  for _ in 0..20 {
    if not tab.is_focused(target) { tab.press(key) }
  }

  expect tab.is_focused(target)
}

fn expect_the_round_in_view(tab: BrowserTab, width: Int, also: [Text]) {
  calls = Finger.all.map(finger => "Call the {finger.label}")
  expect is_in_view(tab, canvas, F64(width), 800.0)
  for target in calls + also + [css("h1"), css(".scoreboard"), css(".verdict")] {
    expect is_in_view(tab, target, F64(width), 800.0)
    expect not tab.bounding_box(target).overlaps(tab.bounding_box(canvas))
  }

  expect not tab.overflows_horizontally(css("html"))
}

test "a keyboard plays a whole game, and no round needs scrolling in either window" {
  set_time_limit(600s)
  tab = open_page()
  width = each(1280, 390)
  tab.resize(width, 800)
  tab_to(tab, "Game number")
  tab.type("Game number", "8888")
  tab.press("enter")
  for round, puzzle in deal(8888) {
    // An extra press of Enter calls nothing.
    tab.press("enter")
    expect_the_round_in_view(tab, width, [])
    tab_to(tab, "Call the {ranked(puzzle)[0].label}")
    tab.press("enter")
    wait(3200ms)
    next: Text = if round < 9 { "Next glove" } else { "See the summary" }
    expect tab.is_focused(next)
    expect_the_round_in_view(tab, width, [next, "Even it out", css(".news")])

    // The table is further down, and going there mustn't leave the next round out of view.
    if round == 0 {
      tab_to(tab, "Band the little finger")
      tab_to(tab, next, key: "shift+tab")
    }

    tab.press("enter")
  }

  expect scoreboard(tab) == "Game 8888, Round 10 of 10, Score 10"
  expect not tab.overflows_horizontally(css("html"))
  tab_to(tab, "Another game")
  tab.press("enter")
  expect_the_round_in_view(tab, width, [])
  tab_to(tab, "Back to my glove", key: "shift+tab")
  tab.press("enter")
  expect tab.is_focused("Which finger?")
}

const mark = css(".verdict path")

fn verdict_color(tab: BrowserTab) -> Text? { tab.attribute(css(".verdict"), "style") }

test "a wrong verdict is red and a right one green, each with its own mark, and both fit a phone" {
  set_time_limit(120s)
  tab = open_page()
  tab.resize(390, 800)
  start_game(tab, "7313")
  tab.click("Call the thumb")
  expect verdict_color(tab) == "background-color: transparent;" and tab.count(mark) == 0
  wait(3200ms)
  expect verdict(tab) == "Wrong. The ring finger ballooned."
  cross = tab.attribute(mark, "d")
  expect verdict_color(tab) == "background-color: rgb(201, 47, 47);" and tab.is_visible(mark)
  expect_the_round_in_view(tab, 390, ["Next glove", "Even it out"])

  tab.click("Back to my glove")
  start_game(tab, "7313")
  call(tab, :ring)
  expect verdict(tab) == "Right! The ring finger ballooned."
  expect verdict_color(tab) == "background-color: rgb(26, 127, 55);" and tab.is_visible(mark)
  expect tab.attribute(mark, "d") != cross
  expect_the_round_in_view(tab, 390, ["Next glove", "Even it out"])
  tab.click("Next glove")
  expect verdict_color(tab) == "background-color: transparent;" and tab.count(mark) == 0
}

test "a keyboard plays a whole game in the smallest window, and its summary fits" {
  set_time_limit(300s)
  tab = open_page()
  tab.resize(320, 200)
  tab.type("Game number", "42")
  tab.press("enter")
  for round in 0..10 {
    tab_to(tab, if round < 8 { "Call the thumb" } else { "Call the index finger" })
    tab.press("enter")
    wait(3200ms)
    tab.press("enter")
  }

  expect tab.is_visible("You scored 3 of 10") and tab.bounding_box(canvas).width == 160.0
  expect not tab.overflows_horizontally(css("html"))
  expect tab.count(css(".panel table")) == 1
  expect not tab.overflows_horizontally(css(".panel, .panel div, .panel table"))
}
