// The game in a window, and by the keyboard.
import test_tabs { BrowserTab, css, wait }
import ./player { call, canvas, is_in_view, open_page, scoreboard, start_game, verdict }
import ./rules/mold { Finger }
import ./world/puzzle { deal, ranked }

with test_tabs

fn tab_to(tab: BrowserTab, target: Str, key: Str = "tab") {
  for _ in 0..20 {
    if not tab.is_focused(target) { tab.press(key) }
  }

  expect tab.is_focused(target)
}

fn expect_in_view(tab: BrowserTab, width: Int, also: [Text]) {
  calls = Finger.all.map(finger => "Call the {finger.label}")
  expect is_in_view(tab, canvas, F64(width), 800.0)
  for target in calls + also + [css("h1"), css(".scoreboard"), css(".verdict")] {
    expect is_in_view(tab, target, F64(width), 800.0)
    expect not tab.bounding_box(target).overlaps(tab.bounding_box(canvas))
  }

  expect not tab.overflows_horizontally(css("html"))
}

test "a keyboard plays a whole game, and no round needs scrolling in either window" {
  set_time_limit(600s)
  tab = open_page()
  width = each(1280, 390)
  tab.resize(width, 800)
  tab_to(tab, "Game number")
  tab.type("Game number", "8888")
  tab.press("enter")
  for round, puzzle in deal(8888) {
    // An extra press of Enter calls nothing.
    tab.press("enter")
    expect_in_view(tab, width, [])
    tab_to(tab, "Call the {ranked(puzzle)[0].label}")
    tab.press("enter")
    wait(3200ms)
    next: Text = if round < 9 { "Next glove" } else { "See the summary" }
    expect tab.is_focused(next)
    expect_in_view(tab, width, [next, "Even it out", css(".news")])

    // The table is further down, and going there mustn't leave the next round out of view.
    if round == 0 {
      tab_to(tab, "Band the little finger")
      tab_to(tab, next, key: "shift+tab")
    }

    tab.press("enter")
  }

  expect scoreboard(tab) == "Game 8888, Round 10 of 10, Score 10"
  expect not tab.overflows_horizontally(css("html"))
  tab_to(tab, "Another game")
  tab.press("enter")
  expect_in_view(tab, width, [])
  tab_to(tab, "Back to my glove", key: "shift+tab")
  tab.press("enter")
  expect tab.is_focused("Which finger?")
}

const mark = css(".verdict path")

fn color(tab: BrowserTab) -> Text? { tab.attribute(css(".verdict"), "style") }

test "a wrong verdict is red and a right one green, each with its own mark, and both fit a phone" {
  set_time_limit(120s)
  tab = open_page()
  tab.resize(390, 800)
  start_game(tab, "7313")
  tab.click("Call the thumb")
  expect color(tab) == "background-color: transparent;" and tab.count(mark) == 0
  wait(3200ms)
  expect verdict(tab) == "Wrong. The ring finger ballooned."
  cross = tab.attribute(mark, "d")
  expect color(tab) == "background-color: rgb(201, 47, 47);" and tab.is_visible(mark)
  expect_in_view(tab, 390, ["Next glove", "Even it out"])

  tab.click("Back to my glove")
  start_game(tab, "7313")
  call(tab, :ring)
  expect verdict(tab) == "Right! The ring finger ballooned."
  expect color(tab) == "background-color: rgb(26, 127, 55);" and tab.is_visible(mark)
  expect tab.attribute(mark, "d") != cross
  expect_in_view(tab, 390, ["Next glove", "Even it out"])
  tab.click("Next glove")
  expect color(tab) == "background-color: transparent;" and tab.count(mark) == 0
}

test "a game survives being played at random" {
  set_time_limit(240s)
  tab = open_page()
  start_game(tab, "")
  call(tab, :thumb)
  tab.set_frame_rate(2)
  tab.run_random_steps(40)
}
