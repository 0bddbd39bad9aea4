import test_tabs { css, wait }
import ./player { canvas, color_at, dip, news, open_page, shares }

with test_tabs

test "a ready-made glove balloons at its first squeeze, and a new one starts from a bare mold" {
  set_time_limit(120s)
  tab = open_page()
  tab.click("Skip to a filled glove")
  wait(3s)
  expect tab.texts(css(".steps [aria-current=true]")) == ["Squeeze"]
  expect shares(tab).sum() == 14_000 and news(tab) == "No finger has ballooned."
  tab.press_in("Squeeze the palm", "enter")
  wait(5s)
  expect shares(tab).sum() == 14_000 and shares(tab)[1..].count(drops => drops > 3000) == 1
  tab.click("Dip a new glove")
  expect tab.texts(css(".coats span")) == ["bare", "bare", "bare", "bare", "bare", "bare"]
}

test "the latex is the color that was chosen" {
  tab = open_page()
  tab.click("Violet")
  dip(tab)
  palm = color_at(tab, 300.0, 110.0)
  expect palm.b > palm.r > palm.g + 50
}

test "it fits a small phone" {
  tab = open_page()
  tab.resize(360, 700)
  expect not tab.overflows_horizontally(css("html"))
  tab.click("Skip to a filled glove")
  expect not tab.overflows_horizontally(css("html"))
  expect not tab.overflows_horizontally(css(".gauges"))
}

test "going back up to Drop with the keyboard brings it out from under the scene" {
  tab = open_page()
  tab.resize(700, 800)
  tab.click("Skip to a filled glove")
  tab.focus("Dip a new glove")
  for _ in 0..20 {
    if not tab.is_focused("Drop") { tab.press("shift+tab") }
  }

  (button, scene) = (tab.bounding_box("Drop"), tab.bounding_box(canvas))
  expect tab.is_focused("Drop") and button.y >= scene.y + scene.height
}

test "in any shape of window, the scene never covers the control that has the focus" {
  set_time_limit(240s)
  tab = open_page()
  tab.set_frame_rate(2)
  (width, height) = each((360, 560), (700, 800), (900, 950), (800, 380))
  tab.resize(width, height)
  focus = css(".panel :focus")
  for last_control in ["Skip to a filled glove", "Untie it", "Dip a new glove"] {
    tab.focus(last_control)
    while tab.count(focus) == 1 {
      expect not tab.bounding_box(focus).overlaps(tab.bounding_box(canvas))
      tab.press("shift+tab")
    }

    tab.press_in(last_control, "enter")
  }
}

test "it survives being used at random" {
  set_time_limit(240s)
  tab = open_page()
  tab.set_frame_rate(2)
  tab.click("Skip to a filled glove")
  tab.run_random_steps(40)
}
