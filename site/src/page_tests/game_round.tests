// A round of the game, as a player sees it.
import test_tabs { BrowserTab, css, wait }
import ./player {
  banded, call, color_at, figures, is_watery, move_to, news, open_page, press_at, scoreboard,
  shares, skip_rounds, start_game, tap, three_coats, verdict, with_glove,
}
import ../rules/mold { Finger }
import ../world/puzzle { Puzzle }
import ../world/trial { Trial }

with test_tabs

// What each finger's button says, from the thumb.
fn facts(tab: BrowserTab) -> List<Text> {
  Finger.all.map(finger => tab.texts(css("#facts-{finger.name} > *")).join(", "))
}

fn score(tab: BrowserTab) -> Int {
  scoreboard(tab).cut_last(' ').1?.to_int() else panic("there's no score")
}

// This counts elements, so that it would find one that's there only for a screen reader.
fn shows_figures(tab: BrowserTab) -> List<Bool> {
  [tab.has_text(css("body"), "kPa"), tab.count(css(".hump")) > 0, tab.count(css(".share")) > 0]
}

test "a wrong call scores nothing, and nor does ballooning that finger afterward" {
  set_time_limit(240s)
  tab = open_page()
  start_game(tab, "7313")
  skip_rounds(tab, 3)
  board = scoreboard(tab)
  expect board.starts_with("Game 7313, Round 4 of 10, ")
  expect facts(tab)
    == ["4 coats, 24 mm", "4 coats, 21 mm", "3 coats, 22 mm", "4 coats, 20 mm", "2 coats, 18 mm"]
  expect shows_figures(tab) == [false, false, false] and not tab.is_visible("Next glove")

  // Neither a long press nor a drag does anything to the palm.
  press_at(tab, 280.0, 215.0)
  wait(3s)
  move_to(tab, 120.0, 250.0)
  wait(500ms)
  expect is_watery(color_at(tab, 280.0, 215.0)) and not is_watery(color_at(tab, 275.0, 385.0))
  tab.pointer_up()

  tab.click("Call the little finger")
  wait(2500ms)
  expect verdict(tab) == "You called the little finger. Here come the tongs…"
  expect shows_figures(tab) == [false, false, false]
  wait(700ms)
  judged: List<Text> = [
    "4 coats, 24 mm, 4.5 kPa",
    "4 coats, 21 mm, 4.7 kPa",
    "3 coats, 22 mm, 3.5 kPa, answer",
    "4 coats, 20 mm, 4.9 kPa",
    "2 coats, 18 mm, 3.8 kPa, your call",
  ]
  expect verdict(tab) == "Wrong. The middle finger ballooned." and facts(tab) == judged
  expect figures(tab) == "never, 4.5 kPa, 4.7 kPa, 3.5 kPa, 4.9 kPa, 3.8 kPa"
  expect shows_figures(tab) == [true, true, true] and is_watery(color_at(tab, 275.0, 385.0))
  expect scoreboard(tab) == board and not tab.is_visible("Untie it")

  tab.click("Squeeze the middle finger")
  wait(4s)
  expect news(tab) == "No finger has ballooned."
  tab.click("Band the middle finger")
  tab.click("Squeeze")
  wait(3s)
  expect news(tab) == "Look at the little finger go!" and shares(tab).sum() == 14_000
  expect verdict(tab) == "Wrong. The middle finger ballooned." and facts(tab) == judged
  expect scoreboard(tab) == board
}

test "a right call scores one point, once" {
  set_time_limit(120s)
  tab = open_page()
  start_game(tab, "19")
  call(tab, :ring)
  expect verdict(tab) == "Right! The ring finger ballooned."
  expect figures(tab) == "never, 3.7 kPa, 3.9 kPa, 3.5 kPa, 2.2 kPa, 4.8 kPa"
  expect facts(tab)[3] == "1 coat, 20 mm, 2.2 kPa, your call, answer"
  expect scoreboard(tab) == "Game 19, Round 1 of 10, Score 1"
  expect Finger.all.all(finger => tab.is_disabled("Call the {finger.label}"))
  tab.click("Squeeze")
  wait(4s)
  tab.double_click("Next glove")
  expect scoreboard(tab) == "Game 19, Round 2 of 10, Score 1"
}

test "a game's glove can be evened out only after the verdict, which stands" {
  set_time_limit(120s)
  tab = open_page()
  start_game(tab, "7313")
  expect not tab.is_visible("Even it out")
  tab.click("Call the thumb")
  wait(2800ms)
  expect not tab.is_visible("Even it out")
  wait(400ms)
  judged = facts(tab)
  expect news(tab) == "Look at the ring finger go!"
  tab.click("Even it out")
  wait(3s)
  expect news(tab) == "No finger has ballooned." and shares(tab).sum() == 14_000
  expect verdict(tab) == "Wrong. The ring finger ballooned." and facts(tab) == judged
  expect judged[0].ends_with("kPa, your call") and judged[3].ends_with("kPa, answer")
  expect scoreboard(tab) == "Game 7313, Round 1 of 10, Score 0"
}

test "a banded finger can't be called, and the first tap on another stands" {
  set_time_limit(240s)
  tab = open_page()
  start_game(tab, "1410")
  skip_rounds(tab, 7)
  points = score(tab)
  expect facts(tab)[2] == "3 coats, 22 mm, sealed" and tab.is_disabled("Call the middle finger")
  wait(100ms)
  band = color_at(tab, 274.0, 299.0)
  expect band.r > 2 * band.g and band.r > 2 * band.b
  tap(tab, 274.0, 299.0)
  tap(tab, 273.0, 345.0)

  // Nor does a drag call a finger, or bring a band to it.
  for start in [(228.0, 335.0), (64.0, 92.0)] {
    press_at(tab, start.0, start.1)
    move_to(tab, 195.0, 270.0)
    tab.pointer_up()
  }

  expect verdict(tab) == "Tap a finger, or press its button."
  tap(tab, 195.0, 270.0)
  tap(tab, 228.0, 335.0)
  wait(3200ms)
  expect verdict(tab) == "Right! The thumb ballooned." and score(tab) == points + 1
  expect figures(tab) == "never, 3.7 kPa, 3.9 kPa, sealed, 4.0 kPa, 4.8 kPa"
  dealt = Trial(Puzzle { coats: [3, 3, 3, 3, 3], band: :middle })
  expect shares(tab)[3] == dealt.toy.glove.finger(:middle).water
}

const fingertips = [(195.0, 270.0), (228.0, 335.0), (273.0, 350.0), (315.0, 345.0), (350.0, 315.0)]

test "the fingers have labels, a tap calls any of them, and afterward a press squeezes" {
  set_time_limit(120s)
  tab = open_page()
  for i, finger in Finger.all {
    if i > 0 { tab.click("Back to my glove") }
    start_game(tab, "19")
    wait(100ms)
    expect color_at(tab, 247.0, 389.0).g < 60
    tap(tab, fingertips[i].0, fingertips[i].1)
    expect verdict(tab) == "You called the {finger.label}. Here come the tongs…"
  }

  wait(4s)
  before = shares(tab)[0]
  press_at(tab, 280.0, 215.0)
  wait(2s)
  expect shares(tab)[0] < before - 500
}

test "a ballooned and banded glove is as it was after three rounds and half a squeeze" {
  set_time_limit(240s)
  tab = with_glove(three_coats, 14_100)
  tab.click("Squeeze")
  wait(3s)
  tab.click("Band the middle finger")
  wait(8s)
  (before, drops, color) = (figures(tab), shares(tab), color_at(tab, 280.0, 120.0))
  expect tab.is_visible("Tricks: 1 of 6") and drops[3] > 5000
  start_game(tab, "42")

  // These would be tricks on the player's own glove.
  call(tab, :thumb)
  wait(2s)
  for button in ["Band the thumb", "Slap"] { tab.click(button) }
  wait(2s)
  tab.click("Next glove")
  skip_rounds(tab, 2)
  tab.click("Call the thumb")
  wait(1500ms)
  tab.click("Back to my glove")
  expect shares(tab) == drops and figures(tab) == before and before.contains("sealed")
  wait(200ms)
  expect tab.is_visible("14,100 drops, knotted in") and tab.is_visible("Tricks: 1 of 6")
  expect color_at(tab, 280.0, 120.0) == color and news(tab) == "Look at the middle finger go!"
}

test "a band that's being carried when the game is left lands on nothing" {
  set_time_limit(120s)
  tab = with_glove(three_coats, 14_100)
  start_game(tab, "19")
  call(tab, :ring)
  press_at(tab, 64.0, 92.0)
  move_to(tab, 275.0, 325.0)
  tab.press_in("Back to my glove", "enter")
  tab.pointer_up()
  expect tab.count(css(".band")) == 5 and banded(tab) == []
}
