// Double presses. `double_click` won't do for these, since Stet itself drops some of those.
import random
import test_tabs { BrowserTab, css, wait }
import ./player {
  Destination, call, canvas, dip, go_to, make_glove, one_coat, open_page, play_to_the_end,
  press_here, scoreboard, start_game, three_coats, total, verdict,
}

with test_tabs

const waiting = "Tap a finger, or press its button."

fn opened_at(width: Int, height: Int) -> BrowserTab {
  tab = open_page()
  tab.resize(width, height)
  tab
}

fn press_twice(tab: BrowserTab, target: Str, from_left: F64? = none) {
  box = tab.bounding_box(target)
  tab.point_at(target, from_left else (box.width / 2.0), box.height / 2.0)
  press_here(tab)
  wait(200ms)
  press_here(tab)
}

fn scroll_down(tab: BrowserTab, pixels: F64) { tab.scroll_by(css("html"), 0.0, pixels) }

test "pressing Another game twice calls no finger" {
  set_time_limit(300s)
  tab = opened_at(each(1280, 390), 800)
  play_to_the_end(tab)
  tab.click("See the summary")
  wait(1s)
  tab.type("Game number", "7313")
  press_twice(tab, "Another game")
  wait(4s)
  expect verdict(tab) == waiting
  call(tab, :ring)
  expect scoreboard(tab) == "Game 7313, Round 1 of 10, Score 1"
}

test "pressing See the summary twice leaves the summary alone" {
  set_time_limit(300s)
  tab = opened_at(1280, 800)
  play_to_the_end(tab)
  press_twice(tab, "See the summary")
  expect tab.is_visible("Another game") and tab.count(css("h2:focus")) == 1
}

test "pressing Next glove twice calls no finger" {
  set_time_limit(120s)
  tab = opened_at(390, 800)
  start_game(tab, "7313")
  call(tab, :ring)
  scroll_down(tab, 100.0)
  press_twice(tab, "Next glove")
  wait(4s)
  expect verdict(tab) == waiting and scoreboard(tab) == "Game 7313, Round 2 of 10, Score 1"
}

test "pressing Untie it twice spills nothing" {
  set_time_limit(120s)
  tab = opened_at(390, 800)
  tab.click("Skip to a filled glove")
  wait(1s)
  scroll_down(tab, 2000.0)
  press_twice(tab, "Untie it")
  wait(6s)
  expect total(tab) == "14,000 drops"
  tab.click("Spill some out")
  wait(1s)
  expect total(tab) == "11,000 drops"
}

test "pressing the left end of Peel it off twice keeps the glove" {
  set_time_limit(120s)
  tab = opened_at(390, 800)
  dip(tab)
  scroll_down(tab, tab.bounding_box("Peel it off").y - 708.0)
  expect tab.bounding_box("Peel it off").y.is_near(708.0, 1.0)
  press_twice(tab, "Peel it off", from_left: 12.0)
  wait(2s)
  expect tab.is_visible("Fill it at the faucet") and total(tab) == "0 drops"
}

test "pressing Stop spilling twice stops it, and Spill some out twice spills a little" {
  set_time_limit(120s)
  tab = open_page()
  go_to(tab, :faucet)
  tab.set_frame_rate(10)
  wait(2s)
  press_twice(tab, "Spill some out")
  wait(1s)
  expect total(tab) == "13,400 drops"
  tab.click("Spill some out")
  wait(1s)
  press_twice(tab, "Stop spilling")
  wait(1s)
  expect total(tab) == "10,400 drops"
}

test "no advice moves the faucet's buttons, which could slide Spill some out under a second press" {
  set_time_limit(120s)
  tab = test_tabs.open_blank_tab()
  tab.add_touch_screen()
  tab.visit("/")
  tab.set_frame_rate(10)
  tab.resize(320, 800)
  make_glove(tab, three_coats)
  tab.click("Run the faucet")
  var advice = Set<Text>()
  place = tab.bounding_box("Spill some out")
  for _ in 0..12 {
    advice.add(tab.texts(css(".advice"))[0])
    expect tab.bounding_box("Spill some out") == place
    wait(500ms)
  }

  expect advice.size == 5
}

test "dismissing a toast twice calls no finger that was under it" {
  set_time_limit(120s)
  tab = opened_at(640, 300)
  tab.click("Skip to a filled glove")
  wait(1s)
  tab.click("Slap")
  wait(1500ms)
  start_game(tab, "7313")
  dismiss = css(".toasts button")
  expect tab.bounding_box(dismiss).overlaps(tab.bounding_box("Call the index finger"))
  press_twice(tab, dismiss)
  expect verdict(tab) == waiting and tab.count(dismiss) == 0
}

// Presses Untie it, with the pointer left where Spill some out then comes up.
fn untied() -> BrowserTab {
  tab = opened_at(390, 800)
  go_to(tab, :knotted)
  scroll_down(tab, 2000.0)
  tab.point_at("Untie it", 10.0, 10.0)
  press_here(tab)
  tab
}

test "the spot takes a press again after half a second, however many it has ignored" {
  set_time_limit(120s)
  tab = untied()
  for pause in [200ms, 280ms] {
    wait(pause)
    press_here(tab)
    expect not look(tab).is_spilling
  }

  wait(40ms)
  press_here(tab)
  expect look(tab).is_spilling
}

test "a second press that's a little off or held down is ignored, and one elsewhere or a key isn't" {
  set_time_limit(120s)
  tab = untied()
  (pixels, is_elsewhere) = each((18.0, false), (24.0, true))
  tab.point_at("Spill some out", 10.0 + pixels, 10.0)
  tab.pointer_down()
  wait(1s)
  tab.pointer_up()
  expect look(tab).is_spilling == is_elsewhere
  tab.press_in("Knot the wrist", "enter")
  expect look(tab).place == ["Squeeze"]
}

test "a screen that a key brings up takes a press at once, even on the last spot" {
  set_time_limit(120s)
  tab = untied()
  wait(1s)
  press_here(tab)
  for button in ["Knot the wrist", "Untie it"] { tab.press_in(button, "enter") }
  expect not look(tab).is_spilling
  press_here(tab)
  expect look(tab).is_spilling
}

test "a finger's second tap on the scene calls nothing, and a later one does" {
  set_time_limit(120s)
  tab = opened_at(390, 800)
  go_to(tab, :verdict)
  scroll_down(tab, 100.0)
  button = tab.bounding_box("Next glove")
  (x, y) = (button.x + button.width / 2.0, button.y + button.height / 2.0)
  for (pause, calls) in [(200ms, 0), (400ms, 0), (0ms, 1)] {
    tab.finger_down(css("html"), x, y - tab.bounding_box(css("html")).y)
    tab.finger_up()
    expect look(tab).calls == calls and scoreboard(tab).contains("Round 2")
    wait(pause)
  }
}

test "a button that stays put takes both presses" {
  set_time_limit(120s)
  tab = open_page()
  make_glove(tab, one_coat)
  press_twice(tab, "Run the faucet")
  wait(1s)
  expect total(tab) == "600 drops" and tab.is_visible("Run the faucet")
  tab.click("Knot the wrist")
  wait(1s)
  tab.hover("Band the thumb")
  for is_on in [true, false] {
    press_here(tab)
    expect tab.attribute("Band the thumb", "aria-pressed") == "{is_on}"
    wait(200ms)
  }
}

// `place` is the step, round or screen. The rest is what a stray press could cost.
data Sight { place: List<Text>, calls: Int, is_spilling: Bool }

fn look(tab: BrowserTab) -> Sight {
  Sight {
    place: tab.texts(css(".steps [aria-current=true], .scoreboard span")),
    calls: tab.count(css(".called")),
    is_spilling: tab.is_visible("Stop spilling"),
  }
}

// Every button as it stands, and whatever has the focus.
fn controls(tab: BrowserTab) -> List<Text> {
  tab.texts(css("button")) + tab.texts(css("[aria-pressed=true]")) + tab.texts(css("h2:focus"))
}

// Scrolls so that a point of the button is this far down the window, or as near as it can be, and
// points there. Returns false if the scene is in the way.
fn aim(tab: BrowserTab, button: Int, across: F64, down: F64, goal: F64) -> Bool {
  buttons = css("main button")
  scroll_down(tab, tab.bounding_boxes(buttons)[button].y - goal)
  (box, page) = (tab.bounding_boxes(buttons)[button], tab.bounding_box(css("html")))
  if box.overlaps(tab.bounding_box(canvas)) { return false }
  (x, y) = (box.x + box.width * across, box.y + box.height * down)
  tab.point_at(css("html"), x - page.x, y - page.y)
  true
}

test "on any button, a second press leaves a new screen alone, and never calls, spills or discards" {
  set_time_limit(600s)
  (width, height) = each((1280, 800), (390, 800))
  destination = each(Destination.all)
  tab = opened_at(width, height)
  var dice = random.new(width + Int(destination))
  go_to(tab, destination)
  start = look(tab)
  for button in 0..tab.count(css("main button")) {
    for across in [0.9, 0.1] {
      goal = F64(height) * (0.5 + 0.4 * dice.float())
      if not aim(tab, button, across, 0.1 + 0.8 * dice.float(), goal) { continue }
      press_here(tab)
      wait(200ms)
      (once, shown) = (look(tab), controls(tab))
      press_here(tab)
      twice = look(tab)
      expect twice.place == once.place and twice.calls == once.calls
      expect once.is_spilling or not twice.is_spilling
      if once.place != start.place { expect controls(tab) == shown }

      // One spot will do for a button that changes none of this.
      if once == start { break }
      wait(500ms)
      go_to(tab, destination)
    }
  }
}
