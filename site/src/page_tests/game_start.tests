// Starting a game, and going back to the player's own glove.
import test_tabs { css, wait }
import ./player {
  coats_shown, dip, make_glove, move_to, news, one_coat, open_page, press_at, scoreboard,
  start_game, tap, thin, total, with_glove,
}

with test_tabs

const refusal = "Type a whole number from 1 to 9999, or leave it blank to have one drawn."

test "anything but a number from 1 to 9999 gets a message, and starts no game" {
  tab = open_page()
  expect not tab.is_visible(refusal)
  start_game(tab, each("0", "10000", "-3", "3.5", "abc"))
  expect tab.is_visible(refusal) and scoreboard(tab) == "" and tab.is_visible("Dip the mold")
}

test "the first and last numbers start a game" {
  tab = open_page()
  number = each("1", "9999")
  start_game(tab, "abc")
  start_game(tab, number)
  expect scoreboard(tab) == "Game {number}, Round 1 of 10, Score 0" and not tab.is_visible(refusal)
}

test "a blank has a new number drawn each time" {
  tab = open_page()
  var boards = Set<Text>()
  for blank in ["", "", " "] {
    start_game(tab, blank)
    expect scoreboard(tab).ends_with(", Round 1 of 10, Score 0")
    boards.add(scoreboard(tab))
    tab.click("Back to my glove")
  }

  expect boards.size == 3
}

test "a mold comes back with its coats and soap, whatever was tapped and dragged in the game" {
  set_time_limit(120s)
  tab = open_page()
  for _ in 0..2 { dip(tab) }
  tab.click("Soap the ring finger")
  start_game(tab, "42")
  tap(tab, 270.0, 205.0)
  press_at(tab, 280.0, 200.0)
  move_to(tab, 280.0, 450.0)
  wait(1s)
  tab.pointer_up()
  tab.click("Back to my glove")
  wait(1s)
  expect coats_shown(tab) == "2 coats, 2 coats, 2 coats, 2 coats, 2 coats, 2 coats"
  expect tab.texts(css(".coats [aria-pressed=true] strong")) == ["Ring finger"]
}

test "a glove that was under the running faucet has the water that it had, with the faucet off" {
  set_time_limit(120s)
  tab = open_page()
  make_glove(tab, one_coat)
  tab.click("Run the faucet")
  wait(2s)
  start_game(tab, "")
  wait(1s)
  tab.click("Back to my glove")
  wait(1s)
  expect total(tab) == "6,000 drops" and tab.is_visible("Run the faucet")
}

test "starting a game lets go of the glove, whether a button or the pointer was squeezing it" {
  set_time_limit(120s)
  tab = with_glove(thin(:thumb), 12_000)
  if each(false, true) { tab.click("Squeeze") } else { press_at(tab, 280.0, 215.0) }
  tab.press_in("Which finger?", "enter")
  tab.press_in("Back to my glove", "enter")
  wait(3s)
  expect news(tab) == "No finger has ballooned."
}
