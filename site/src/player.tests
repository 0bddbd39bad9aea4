// What a player does on the page, for the page tests. Points are in the scene's millimeters.
import test_tabs { BrowserTab, TestColor, css, open_tab, wait }
import ./rules/mold { Finger }

pub const canvas = css("canvas")

pub fn open_page() -> BrowserTab {
  tab = open_tab("/")
  tab.set_frame_rate(10)
  tab
}

pub fn scale(tab: BrowserTab) -> F64 { tab.bounding_box(canvas).width / 560.0 }

pub fn move_to(tab: BrowserTab, x: F64, y: F64) {
  pixels = scale(tab)
  tab.point_at(canvas, x * pixels, y * pixels)
}

pub fn press_at(tab: BrowserTab, x: F64, y: F64) {
  move_to(tab, x, y)
  tab.pointer_down()
}

// Presses and lets go, wherever the pointer is.
pub fn press_here(tab: BrowserTab) {
  tab.pointer_down()
  tab.pointer_up()
}

pub fn color_at(tab: BrowserTab, x: F64, y: F64) -> TestColor {
  pixels = scale(tab)
  tab.color_at(canvas, x * pixels, y * pixels)
}

pub fn dip(tab: BrowserTab) {
  tab.click("Dip")
  wait(1500ms)
}

pub fn peel(tab: BrowserTab) {
  tab.click("Peel it off")
  wait(1500ms)
}

pub fn fill_for(tab: BrowserTab, time: Duration) {
  tab.click("Run the faucet")
  wait(time)
  tab.click("Stop the faucet")
}

pub fn fill_to_the_brim(tab: BrowserTab) {
  tab.click("Run the faucet")
  wait(6s)
  tab.click("Knot the wrist")
  wait(1s)
}

pub fn is_watery(color: TestColor) -> Bool { color.b > color.r and color.b > 190 }

// A knotted glove with 12,000 drops, which has one coat on this finger and three everywhere else.
pub fn with_glove(thin: Str) -> BrowserTab {
  tab = open_page()
  dip(tab)
  tab.click("Soap the {thin}")
  dip(tab)
  dip(tab)
  peel(tab)
  fill_for(tab, 4s)
  tab.click("Knot the wrist")
  wait(3s)
  tab
}

// A knotted glove that hangs still, with 14,100 drops and three coats all over.
pub fn with_even_glove() -> BrowserTab {
  tab = open_page()
  for _ in 0..3 { dip(tab) }
  peel(tab)
  fill_for(tab, 4700ms)
  tab.click("Knot the wrist")
  wait(3s)
  tab
}

// The drops in the palm, and then in each finger from the thumb.
pub fn shares(tab: BrowserTab) -> List<Int> {
  tab.texts(css(".share")).map(text => text.replace(",", "").to_int() else panic("it's no number"))
}

pub fn news(tab: BrowserTab) -> Text { tab.texts(css(".news")).join("") }

// Whether all of something is in a window of this size.
pub fn is_in_view(tab: BrowserTab, target: Str, width: F64, height: F64) -> Bool {
  box = tab.bounding_box(target)
  0.0 <= box.x <= width - box.width and 0.0 <= box.y <= height - box.height and box.height > 0.0
}

pub fn start_game(tab: BrowserTab, number: Str) {
  tab.type("Game number", number)
  tab.click("Which finger?")
}

// The game's number, round and score.
pub fn scoreboard(tab: BrowserTab) -> Text { tab.texts(css(".scoreboard p > *")).join(", ") }

// Waits until the tongs have let go.
pub fn call(tab: BrowserTab, finger: Finger) {
  tab.click("Call the {finger.label}")
  wait(3200ms)
}

pub fn first_with_no_band(tab: BrowserTab) -> Finger {
  Finger.all.first_where(finger => tab.is_enabled("Call the {finger.label}")) else panic("no call")
}

pub fn skip_rounds(tab: BrowserTab, count: Int) {
  for _ in 0..count {
    call(tab, first_with_no_band(tab))
    tab.click("Next glove")
  }
}

pub fn verdict(tab: BrowserTab) -> Text { tab.texts(css(".verdict")).join("") }

pub type Screen = mold | faucet | spilling | knotted | question | verdict

// This uses the keyboard, so it works whatever was just pressed.
pub fn go_to(tab: BrowserTab, screen: Screen) {
  tab.set_frame_rate(10)
  for button in ["Back to my glove", "Dip a new glove"] {
    if tab.is_visible(button) { tab.press_in(button, "enter") }
  }

  match screen {
    :mold => {
      tab.press_in("Dip", "enter")
      wait(1s)
    }
    :knotted => tab.press_in("Skip to a filled glove", "enter")
    :faucet | :spilling => {
      for button in ["Skip to a filled glove", "Untie it"] { tab.press_in(button, "enter") }
      if screen == :spilling { tab.press_in("Spill some out", "enter") }
    }
    :question | :verdict => {
      tab.type("Game number", "7313")
      tab.press("enter")
      if screen == :verdict {
        tab.press_in("Call the ring finger", "enter")
        wait(3200ms)
      }
    }
  }

  // Few frames keep a long test quick.
  tab.set_frame_rate(2)
}
