// Dipping and soaping the mold, and peeling the glove off.
import test_tabs { BrowserTab, css, wait }
import ./player {
  canvas, coats_shown, color_at, dip, move_to, open_page, press_at, scale, start_game,
}

with test_tabs

fn soaped(tab: BrowserTab) -> List<Text> { tab.texts(css(".coats [aria-pressed=true] strong")) }

test "a soaped finger stays thin, and cleaning the mold starts again" {
  tab = open_page()
  dip(tab)
  tab.click("Soap the ring finger")
  dip(tab)
  expect coats_shown(tab) == "2 coats, 2 coats, 2 coats, 2 coats, 1 coat, 2 coats"
  expect soaped(tab) == ["Ring finger"]
  tab.click("Clean the mold")
  expect coats_shown(tab) == "bare, bare, bare, bare, bare, bare" and soaped(tab) == []
}

test "dragging the mold partway in coats and colors only the long fingers" {
  tab = open_page()
  press_at(tab, 280.0, 120.0)
  move_to(tab, 280.0, 246.0)
  wait(300ms)
  tab.pointer_up()
  wait(1s)
  expect coats_shown(tab) == "bare, bare, 1 coat, 1 coat, 1 coat, 1 coat" and soaped(tab) == []
  (palm, finger) = (color_at(tab, 290.0, 110.0), color_at(tab, 270.0, 205.0))
  expect palm.r > 225 and palm.b > 225
  expect finger.r > 225 and finger.b < 140
}

test "a tap soaps a finger, but an interrupted one doesn't" {
  tab = open_page()
  (x, y) = (270.0 * scale(tab), 205.0 * scale(tab))
  tab.finger_down(canvas, x, y)
  tab.cancel_touch()
  expect soaped(tab) == []
  tab.finger_down(canvas, x, y)
  tab.finger_up()
  expect soaped(tab) == ["Middle finger"]
}

test "the latex is the color that was chosen" {
  tab = open_page()
  tab.click("Violet")
  dip(tab)
  palm = color_at(tab, 300.0, 110.0)
  expect palm.b > palm.r > palm.g + 50
}

test "a mold with a bare finger can't be peeled" {
  tab = open_page()
  tab.click("Soap the thumb")
  dip(tab)
  expect tab.is_disabled("Peel it off")
  tab.click("Soap the thumb")
  dip(tab)
  expect tab.is_enabled("Peel it off")
}

test "the chosen color is a game's too, and outlasts the game and a new glove" {
  set_time_limit(120s)
  tab = open_page()
  tab.click("Violet")
  start_game(tab, "7313")
  wait(200ms)

  // This is the knot, which has no water in it.
  knot = color_at(tab, 280.0, 126.0)
  expect knot.b > knot.r > knot.g + 50
  for button in ["Back to my glove", "Skip to a filled glove", "Dip a new glove"] {
    tab.click(button)
    wait(1s)
  }

  expect coats_shown(tab) == "bare, bare, bare, bare, bare, bare"
  expect tab.attribute("Violet", "aria-pressed") == "true"
}
