// Whole games.
import test_tabs { BrowserTab, css, wait }
import ./player {
  call, color_at, first_with_no_band, is_watery, move_to, open_page, play_to_the_end, press_at,
  scoreboard, start_game, verdict,
}
import ../rules/mold { Finger }
import ../world/puzzle { deal, ranked }

with test_tabs

fn move_on(tab: BrowserTab, round: Int) {
  tab.click(if round < 9 { "Next glove" } else { "See the summary" })
}

fn column(tab: BrowserTab, name: Str) -> List<Text> { tab.texts(css("td.{name}")) }

fn best(tab: BrowserTab) -> Text { tab.texts(css(".best")).join("") }

fn named(label: Str) -> Finger {
  Finger.all.first_where(finger => finger.label == label) else panic("that's no finger")
}

test "a number gives the same gloves and answers after a reload, whatever is called" {
  set_time_limit(600s)
  tab = open_page()
  start_game(tab, "42")
  var gloves = List<List<Text>>()
  for round in 0..10 {
    gloves.push(tab.texts(css(".calls button")))
    call(tab, first_with_no_band(tab))
    move_on(tab, round)
  }

  answers = column(tab, "answer").map(label => named(label))
  expect answers
    == [:thumb, :ring, :middle, :thumb, :middle, :little, :index, :thumb, :middle, :middle]
  expect column(tab, "call") == List.filled(8, Text("thumb")) + ["index finger", "index finger"]
  expect column(tab, "point").join("") == "1001000100" and tab.is_visible("You scored 3 of 10")
  expect scoreboard(tab) == "Game 42, Round 10 of 10, Score 3"

  reload(tab)
  start_game(tab, "42")
  for round, answer in answers {
    expect tab.texts(css(".calls button")) == gloves[round]
    call(tab, answer)
    move_on(tab, round)
  }

  expect column(tab, "answer").map(label => named(label)) == answers
  expect tab.is_visible("You scored 10 of 10") and best(tab) == "No best score"
  expect tab.is_visible("A typed number doesn't count toward your best score.")
  expect tab.stored(:local, "best-score") is none

  tab.type("Game number", "42")
  tab.click("Another game")
  expect scoreboard(tab) == "Game 42, Round 1 of 10, Score 0"
  expect tab.texts(css(".calls button")) == gloves[0]
}

// Plays a game that has just begun, as far as a verdict. The first `right` calls are right.
fn play(tab: BrowserTab, right: Int, rounds: Int = 10) {
  number = scoreboard(tab).cut(',').0.strip_prefix("Game ")?.to_int() else panic("no game is on")
  for round, puzzle in deal(number)[..rounds] {
    if round > 0 { tab.click("Next glove") }
    call(tab, ranked(puzzle)[if round < right { 0 } else { 1 }])
  }

  expect scoreboard(tab).ends_with("Score {right}")
}

fn reload(tab: BrowserTab) {
  tab.reload()
  tab.set_frame_rate(10)
}

test "the best score outlasts a reload, a worse game and a better one that's left unfinished" {
  set_time_limit(600s)
  tab = open_page()
  expect best(tab) == "No best score"
  start_game(tab, "")
  play(tab, 7)

  // The tenth verdict finishes a game, even if its summary is never seen.
  reload(tab)
  expect best(tab) == "Best score: 7"
  start_game(tab, "")
  play(tab, 4)
  tab.click("See the summary")
  expect tab.is_visible("You scored 4 of 10") and best(tab) == "Best score: 7"
  tab.click("Another game")
  play(tab, 8, rounds: 8)
  tab.click("Back to my glove")
  expect best(tab) == "Best score: 7"
  reload(tab)
  expect best(tab) == "Best score: 7"
}

test "a saved score is shown only if a game could give it" {
  tab = open_page()
  for text in ["0", "10", "11", "-1", "7.5", "", "\{", "99999999999999999999"] {
    tab.store(:local, "best-score", text)
    tab.reload()
    expect best(tab) == if text is "0" | "10" { "Best score: {text}" } else { "No best score" }
  }
}

test "a game plays to its end when the best score can't be read or saved" {
  set_time_limit(300s)
  tab = open_page()
  tab.store(:local, "best-score", "lots")
  reload(tab)
  tab.set_storage_full(true)
  start_game(tab, "")
  play(tab, 0)
  tab.click("See the summary")
  expect tab.is_visible("You scored 0 of 10") and best(tab) == "Best score: 0 (not saved)"
}

test "a game doesn't save over a better score that another tab got meanwhile" {
  set_time_limit(300s)
  tab = open_page()
  start_game(tab, "")
  tab.store(:local, "best-score", "9")
  play(tab, 5)
  tab.click("Back to my glove")
  expect best(tab) == "Best score: 9" and tab.stored(:local, "best-score") == "9"
}

test "the summary doesn't take the glove from a pointer, and doesn't outlast its game" {
  set_time_limit(300s)
  tab = open_page()
  play_to_the_end(tab)
  press_at(tab, 280.0, 215.0)
  tab.press_in("See the summary", "enter")
  move_to(tab, 120.0, 250.0)
  wait(3s)
  expect tab.is_visible("Another game") and is_watery(color_at(tab, 130.0, 230.0))
  tab.pointer_up()
  tab.click("Back to my glove")
  expect tab.is_visible("Dip the mold")
  start_game(tab, "42")
  expect verdict(tab) == "Tap a finger, or press its button."
}
