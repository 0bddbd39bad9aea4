// The chart of the rubber's curve, as a player reads it.
import test_tabs { BrowserTab, css, wait }
import ./player { with_even_glove }
import ./rules/mold { Finger }

with test_tabs

const letters = ["T", "I", "M", "R", "L"]

fn letter_of(finger: Finger) -> Text {
  css("[data-finger={finger.name}] text", text: letters[Int(finger)])
}

// How far along the chart a finger's letter is, from 0 to 1.
fn place_of(tab: BrowserTab, finger: Finger) -> F64 {
  (chart, letter) = (tab.bounding_box(css(".hump svg")), tab.bounding_box(letter_of(finger)))
  (letter.x + letter.width / 2.0 - chart.x) / chart.width
}

fn expect_no_letter_to_be_covered(tab: BrowserTab) {
  marks = Finger.all.map(finger => tab.bounding_box(css("[data-finger={finger.name}]")))
  for finger in Finger.all {
    letter = tab.bounding_box(letter_of(finger))
    expect Finger.all.filter(other => marks[Int(other)].overlaps(letter)) == [finger]
  }
}

// The fingers whose marks have a shape and a word that the others lack.
fn looking_sealed(tab: BrowserTab) -> List<Finger> {
  Finger.all.filter(finger => {
    is_square = tab.count(css("[data-finger={finger.name}] rect")) == 1
    expect tab.has_text(css("[data-finger={finger.name}]"), "sealed") == is_square
    is_square
  })
}

test "all five letters show before and after a squeeze, and only a banded finger looks sealed" {
  set_time_limit(120s)
  tab = with_even_glove()
  tab.resize(each(1280, 390), 800)
  expect_no_letter_to_be_covered(tab)
  tab.click("Squeeze")
  wait(4s)
  expect_no_letter_to_be_covered(tab)
  expect Finger.all.filter(finger => place_of(tab, finger) > 0.8) == [:middle]
  expect looking_sealed(tab) == []
  tab.click("Band the ring finger")
  expect looking_sealed(tab) == [:ring]
  expect_no_letter_to_be_covered(tab)
}
