// Double presses. `double_click` won't do for these, since Stet itself drops some of those.
import test_tabs { BrowserTab, css, wait }
import ./player {
  call, dip, open_page, peel, press_here, scoreboard, skip_rounds, start_game, verdict,
}

with test_tabs

const waiting = "Tap a finger, or press its button."

fn opened_at(width: Int, height: Int) -> BrowserTab {
  tab = open_page()
  tab.resize(width, height)
  tab
}

fn press_twice(tab: BrowserTab, target: Str, from_left: F64? = none) {
  box = tab.bounding_box(target)
  tab.point_at(target, from_left else (box.width / 2.0), box.height / 2.0)
  press_here(tab)
  wait(200ms)
  press_here(tab)
}

fn scroll_down(tab: BrowserTab, pixels: F64) { tab.scroll_by(css("html"), 0.0, pixels) }

fn total(tab: BrowserTab) -> Text { tab.texts(css(".total")).join("") }

test "pressing Another game twice calls no finger" {
  set_time_limit(300s)
  tab = opened_at(each(1280, 390), 800)
  start_game(tab, "7313")
  skip_rounds(tab, 9)
  call(tab, player.first_with_no_band(tab))
  tab.click("See the summary")
  wait(1s)
  tab.type("Game number", "7313")
  press_twice(tab, "Another game")
  wait(4s)
  expect verdict(tab) == waiting
  call(tab, :ring)
  expect scoreboard(tab) == "Game 7313, Round 1 of 10, Score 1"
}

test "pressing Next glove twice calls no finger" {
  set_time_limit(120s)
  tab = opened_at(390, 800)
  start_game(tab, "7313")
  call(tab, :ring)
  scroll_down(tab, 100.0)
  press_twice(tab, "Next glove")
  wait(4s)
  expect verdict(tab) == waiting and scoreboard(tab) == "Game 7313, Round 2 of 10, Score 1"
}

test "pressing Untie it twice spills nothing" {
  set_time_limit(120s)
  tab = opened_at(390, 800)
  tab.click("Skip to a filled glove")
  wait(1s)
  scroll_down(tab, 2000.0)
  press_twice(tab, "Untie it")
  wait(6s)
  expect total(tab) == "14,000 drops"
  tab.click("Spill some out")
  wait(1s)
  expect total(tab) == "11,000 drops"
}

test "pressing the left end of Peel it off twice keeps the glove" {
  set_time_limit(120s)
  tab = opened_at(390, 800)
  dip(tab)
  scroll_down(tab, tab.bounding_box("Peel it off").y - 708.0)
  expect tab.bounding_box("Peel it off").y.is_near(708.0, 1.0)
  press_twice(tab, "Peel it off", from_left: 12.0)
  wait(2s)
  expect tab.is_visible("Fill it at the faucet") and total(tab) == "0 drops"
}

test "a button that stays put takes both presses" {
  set_time_limit(120s)
  tab = open_page()
  dip(tab)
  peel(tab)
  press_twice(tab, "Run the faucet")
  wait(1s)
  expect total(tab) == "600 drops" and tab.is_visible("Run the faucet")
  tab.click("Knot the wrist")
  wait(1s)
  tab.hover("Band the thumb")
  for is_on in [true, false] {
    press_here(tab)
    expect tab.attribute("Band the thumb", "aria-pressed") == "{is_on}"
    wait(200ms)
  }
}
