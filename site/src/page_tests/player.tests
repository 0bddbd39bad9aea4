// What a player does on the page, for the page tests. Points are in the scene's millimeters.
import test_tabs { BrowserTab, TestColor, css, open_tab, wait }
import ../rules/mold { Finger }

pub const canvas = css("canvas")

pub fn open_page() -> BrowserTab {
  tab = open_tab("/")
  tab.set_frame_rate(10)
  tab
}

pub fn scale(tab: BrowserTab) -> F64 { tab.bounding_box(canvas).width / 560.0 }

pub fn move_to(tab: BrowserTab, x: F64, y: F64) {
  pixels = scale(tab)
  tab.point_at(canvas, x * pixels, y * pixels)
}

pub fn press_at(tab: BrowserTab, x: F64, y: F64) {
  move_to(tab, x, y)
  tab.pointer_down()
}

// Presses and lets go, wherever the pointer is.
pub fn press_here(tab: BrowserTab) {
  tab.pointer_down()
  tab.pointer_up()
}

pub fn tap(tab: BrowserTab, x: F64, y: F64) {
  press_at(tab, x, y)
  tab.pointer_up()
}

pub fn color_at(tab: BrowserTab, x: F64, y: F64) -> TestColor {
  pixels = scale(tab)
  tab.color_at(canvas, x * pixels, y * pixels)
}

pub fn dip(tab: BrowserTab) {
  tab.click("Dip")
  wait(1500ms)
}

// Coats are listed as the palm, and then from the thumb.
pub const one_coat = [1; 6]
pub const three_coats = [3; 6]

// One coat on this finger, and three everywhere else.
pub fn thin(finger: Finger) -> [Int; 6] {
  var coats = three_coats
  coats[Int(finger) + 1] = 1
  coats
}

// Dips a bare mold, soaps each part once it has its coats, and peels the glove off.
pub fn make_glove(tab: BrowserTab, coats: [Int]) {
  dips = coats.max() else panic("no coats are listed")
  for done in 0..dips {
    for i, part in mold.parts {
      if coats[i] == done { tab.click("Soap the {part.label()}") }
    }

    dip(tab)
  }

  tab.click("Peel it off")
  wait(1500ms)
}

pub fn fill_for(tab: BrowserTab, time: Duration) {
  tab.click("Run the faucet")
  wait(time)
  tab.click("Stop the faucet")
}

// Fills an empty glove. The faucet gives 300 drops in a frame, and stops by itself at the brim.
pub fn fill(tab: BrowserTab, drops: Int) {
  require drops % 300 == 0 or drops == 16_000

  if drops < 16_000 {
    fill_for(tab, 100ms * (drops / 300))
  } else {
    tab.click("Run the faucet")
    wait(6s)
  }
}

pub fn fill_and_knot(tab: BrowserTab, drops: Int) {
  fill(tab, drops)
  tab.click("Knot the wrist")
  wait(1s)
}

// A new page, with a knotted glove that hangs still.
pub fn with_glove(coats: [Int], drops: Int) -> BrowserTab {
  tab = open_page()
  make_glove(tab, coats)
  fill_and_knot(tab, drops)
  wait(2s)
  tab
}

// Waits until the tongs have let go, and as long again.
pub fn squeeze(tab: BrowserTab) {
  tab.click("Squeeze")
  wait(6s)
}

pub fn is_watery(color: TestColor) -> Bool { color.b > color.r and color.b > 190 }

// What the mold's buttons say, from the palm.
pub fn coats_shown(tab: BrowserTab) -> Text { tab.texts(css(".coats span")).join(", ") }

// The drops in the palm, and then in each finger from the thumb.
pub fn shares(tab: BrowserTab) -> List<Int> {
  tab.texts(css(".share")).map(text => text.replace(",", "").to_int() else panic("it's no number"))
}

// The "Gives at" column, from the palm.
pub fn figures(tab: BrowserTab) -> Text { tab.texts(css("td.gives-at")).join(", ") }

// The fingers whose Band buttons are down.
pub fn banded(tab: BrowserTab) -> List<Finger> {
  Finger.all.filter(finger => tab.attribute("Band the {finger.label}", "aria-pressed") == "true")
}

// The drops in a glove that's under the faucet.
pub fn total(tab: BrowserTab) -> Text { tab.texts(css(".total")).join("") }

pub fn news(tab: BrowserTab) -> Text { tab.texts(css(".news")).join("") }

// Whether all of something is in a window of this size.
pub fn is_in_view(tab: BrowserTab, target: Str, width: F64, height: F64) -> Bool {
  box = tab.bounding_box(target)
  0.0 <= box.x <= width - box.width and 0.0 <= box.y <= height - box.height and box.height > 0.0
}

pub fn start_game(tab: BrowserTab, number: Str) {
  tab.type("Game number", number)
  tab.click("Which finger?")
}

// The game's number, round and score.
pub fn scoreboard(tab: BrowserTab) -> Text { tab.texts(css(".scoreboard p > *")).join(", ") }

// Waits until the tongs have let go.
pub fn call(tab: BrowserTab, finger: Finger) {
  tab.click("Call the {finger.label}")
  wait(3200ms)
}

pub fn first_with_no_band(tab: BrowserTab) -> Finger {
  Finger.all.first_where(finger => tab.is_enabled("Call the {finger.label}")) else panic("no call")
}

pub fn skip_rounds(tab: BrowserTab, count: Int) {
  for _ in 0..count {
    call(tab, first_with_no_band(tab))
    tab.click("Next glove")
  }
}

// Plays game 7313 as far as its tenth verdict.
pub fn play_to_the_end(tab: BrowserTab) {
  start_game(tab, "7313")
  skip_rounds(tab, 9)
  call(tab, first_with_no_band(tab))
}

pub fn verdict(tab: BrowserTab) -> Text { tab.texts(css(".verdict")).join("") }

// Every screen but the summary, and two of them in a second state too.
pub type Destination = mold | faucet | spilling | knotted | question | verdict

// This uses the keyboard, so it works whatever was just pressed.
pub fn go_to(tab: BrowserTab, destination: Destination) {
  tab.set_frame_rate(10)
  for button in ["Back to my glove", "Dip a new glove"] {
    if tab.is_visible(button) { tab.press_in(button, "enter") }
  }

  match destination {
    :mold => {
      tab.press_in("Dip", "enter")
      wait(1s)
    }
    :knotted => tab.press_in("Skip to a filled glove", "enter")
    :faucet | :spilling => {
      for button in ["Skip to a filled glove", "Untie it"] { tab.press_in(button, "enter") }
      if destination == :spilling { tab.press_in("Spill some out", "enter") }
    }
    :question | :verdict => {
      tab.type("Game number", "7313")
      tab.press("enter")
      if destination == :verdict {
        tab.press_in("Call the ring finger", "enter")
        wait(3200ms)
      }
    }
  }

  // Few frames keep a long test quick.
  tab.set_frame_rate(2)
}
