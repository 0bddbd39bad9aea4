// Whole games.
import test_tabs { BrowserTab, css }
import ./player { call, first_with_no_band, open_page, scoreboard, start_game }
import ./rules/mold { Finger }

with test_tabs

fn move_on(tab: BrowserTab, round: Int) {
  tab.click(if round < 9 { "Next glove" } else { "See the summary" })
}

fn column(tab: BrowserTab, name: Str) -> List<Text> { tab.texts(css("td.{name}")) }

fn named(label: Str) -> Finger {
  Finger.all.first_where(finger => finger.label == label) else panic("that's no finger")
}

test "a number gives the same gloves and answers after a reload, whatever is called" {
  set_time_limit(600s)
  tab = open_page()
  start_game(tab, "42")
  var gloves = List<List<Text>>()
  for round in 0..10 {
    gloves.push(tab.texts(css(".calls button")))
    call(tab, first_with_no_band(tab))
    move_on(tab, round)
  }

  answers = column(tab, "answer").map(label => named(label))
  expect answers
    == [:thumb, :ring, :middle, :thumb, :middle, :little, :index, :thumb, :middle, :middle]
  expect column(tab, "call") == List.filled(8, Text("thumb")) + ["index finger", "index finger"]
  expect column(tab, "point").join("") == "1001000100" and tab.is_visible("You scored 3 of 10")
  expect scoreboard(tab) == "Game 42, Round 10 of 10, Score 3"

  tab.reload()
  tab.set_frame_rate(10)
  start_game(tab, "42")
  for round, answer in answers {
    expect tab.texts(css(".calls button")) == gloves[round]
    call(tab, answer)
    move_on(tab, round)
  }

  expect column(tab, "answer").map(label => named(label)) == answers
  expect tab.is_visible("You scored 10 of 10")

  tab.type("Game number", "42")
  tab.click("Another game")
  expect scoreboard(tab) == "Game 42, Round 1 of 10, Score 0"
  expect tab.texts(css(".calls button")) == gloves[0]
}
