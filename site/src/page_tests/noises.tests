// The words that pop up for the glove's noises.
import test_tabs { BrowserTab, wait }
import ./player { call, color_at, open_page, start_game }

with test_tabs

// The thumb's "snap!" is cream, and crosses this line on the wall.
fn shows_snap(tab: BrowserTab) -> Bool {
  wait(200ms)
  List.filled_by(12, i => color_at(tab, 60.0 + 5.0 * F64(i), 247.0)).any(color => color.r > 230)
}

test "a noise goes with its glove, whatever takes that glove's place" {
  set_time_limit(120s)
  tab = open_page()
  button = each("Dip a new glove", "Which finger?", "Next glove", "Back to my glove")
  tab.click("Skip to a filled glove")
  wait(3s)
  if button is "Next glove" | "Back to my glove" {
    start_game(tab, "7313")
    call(tab, :ring)
    tab.click("Even it out")
    wait(4s)
  }

  tab.click("Band the thumb")
  expect shows_snap(tab)
  tab.press_in(button, "enter")
  expect not shows_snap(tab)
}
