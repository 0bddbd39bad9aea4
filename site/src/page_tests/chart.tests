// The chart of the rubber's curve, as a player reads it.
import test_tabs { BrowserTab, css, wait }
import ./player { open_page, shares, three_coats, with_glove }
import ../rules/mold { Finger }

with test_tabs

const letters = ["T", "I", "M", "R", "L"]

fn letter_of(finger: Finger) -> Text {
  css("[data-finger={finger.name}] text", text: letters[Int(finger)])
}

// How far along the chart a finger's letter is, from 0 to 1.
fn place_of(tab: BrowserTab, finger: Finger) -> F64 {
  (chart, letter) = (tab.bounding_box(css(".hump svg")), tab.bounding_box(letter_of(finger)))
  (letter.x + letter.width / 2.0 - chart.x) / chart.width
}

fn expect_no_letter_to_be_covered(tab: BrowserTab) {
  marks = Finger.all.map(finger => tab.bounding_box(css("[data-finger={finger.name}]")))
  for finger in Finger.all {
    letter = tab.bounding_box(letter_of(finger))
    expect Finger.all.filter(other => marks[Int(other)].overlaps(letter)) == [finger]
  }
}

// The fingers whose marks have a shape and a word that the others lack.
fn looking_sealed(tab: BrowserTab) -> List<Finger> {
  Finger.all.filter(finger => {
    is_square = tab.count(css("[data-finger={finger.name}] rect")) == 1
    expect tab.has_text(css("[data-finger={finger.name}]"), "sealed") == is_square
    is_square
  })
}

test "all five letters show before and after a squeeze, and only a banded finger looks sealed" {
  set_time_limit(120s)
  tab = with_glove(three_coats, 14_100)
  tab.resize(each(1280, 390), 800)
  expect_no_letter_to_be_covered(tab)
  tab.click("Squeeze")
  wait(4s)
  expect_no_letter_to_be_covered(tab)
  expect Finger.all.filter(finger => place_of(tab, finger) > 0.8) == [:middle]
  expect looking_sealed(tab) == []
  tab.click("Band the ring finger")
  expect looking_sealed(tab) == [:ring]
  expect_no_letter_to_be_covered(tab)
}

// The drops that each finger holds without stretching.
const rooms = [486, 482, 574, 437, 293]

// The chart runs from snug to 21 times that, on a log scale, with a margin of a fortieth.
fn place_for(drops: Int, finger: Finger) -> F64 {
  swelling = (F64(drops) / F64(rooms[Int(finger)])).clamp(1.0, 21.0)
  0.025 + 0.95 * swelling.ln() / (21.0).ln()
}

test "whatever is done to the glove, each letter is clear, in the chart, and at its finger's size" {
  set_time_limit(240s)
  tab = open_page()
  tab.resize(each(1280, 360), 800)
  tab.click("Skip to a filled glove")
  bands = Finger.all.map(finger => "Band the {finger.label}")
  for button in ["Squeeze", "Squeeze", "Squeeze", "Slap", "Drop"] + bands {
    expect_no_letter_to_be_covered(tab)
    (chart, drops) = (tab.bounding_box(css(".hump svg")), shares(tab))
    for finger in Finger.all {
      letter = tab.bounding_box(letter_of(finger))
      expect chart.y <= letter.y and letter.y + letter.height <= chart.y + chart.height
      expect letter.height >= 11.0
      expect place_of(tab, finger).is_near(place_for(drops[Int(finger) + 1], finger), 0.005)
    }

    tab.click(button)
    wait(700ms)
  }

  expect looking_sealed(tab) == Finger.all
  expect_no_letter_to_be_covered(tab)
}
