// Filling the glove at the faucet, and knotting it.
import test_tabs { BrowserTab, css, wait }
import ./player { color_at, fill_for, is_watery, make_glove, news, one_coat, open_page, tap }

with test_tabs

fn reading(tab: BrowserTab) -> List<Text> { tab.texts(css(".total, .advice")) }

test "the faucet gives 3,000 drops a second until the brim, and the water shows" {
  set_time_limit(120s)
  tab = open_page()
  make_glove(tab, one_coat)
  expect reading(tab) == ["0 drops", "It's empty."] and tab.is_disabled("Knot the wrist")
  expect not is_watery(color_at(tab, 290.0, 240.0))
  fill_for(tab, 4s)
  wait(1s)
  expect reading(tab) == ["12,000 drops", "It's plump, and ready to knot."]
  expect is_watery(color_at(tab, 290.0, 240.0))
  tap(tab, 156.0, 390.0)
  wait(3s)
  expect reading(tab) == ["16,000 drops", "It's full to the brim."]
  expect tab.is_disabled("Run the faucet")
}

test "a thick glove isn't called ready to knot until it would keep a balloon" {
  set_time_limit(120s)
  tab = open_page()
  make_glove(tab, [5; 6])
  fill_for(tab, 3400ms)
  expect reading(tab)
    == ["10,200 drops", "It's plump, but rubber this thick needs more water to keep a balloon."]

  tab.click("Knot the wrist")
  expect news(tab) == "No finger has ballooned. It may need more water."
  tab.click("Untie it")
  wait(1s)
  fill_for(tab, 1300ms)
  expect reading(tab) == ["14,100 drops", "It's plump, and ready to knot."]
}

test "knotting under a running faucet stops it, and the water can be spilled after untying" {
  set_time_limit(120s)
  tab = open_page()
  make_glove(tab, one_coat)
  tab.click("Run the faucet")
  wait(3s)
  tab.click("Knot the wrist")
  wait(2s)
  tab.click("Untie it")
  wait(2s)
  expect reading(tab) == ["9,000 drops", "It's still floppy. More water makes a better balloon."]
  tab.click("Spill some out")
  wait(1s)
  tab.click("Stop spilling")
  expect reading(tab)[0] == "6,000 drops"
}
