import test_tabs { css, open_tab }
import ../viewer { pebble, pick }

with test_tabs

test "with Pebblé flipped, the cam reads less than Belly, and its caption points to where it cuts" {
  set_time_limit(120s)
  tab = open_tab("/")
  pick(tab, 1, pebble())
  tab.click("Flip it")
  tab.click("Result")
  expect tab.texts(css("#screen-0 .end-on b")) == ["100 mm"]
  expect tab.texts(css("#statistics .side-0 b"))[4] == "150 mm"
  expect tab.count(css("#screen-0 .picture .slice-mark")) == 1
  expect tab.has_text(css("#screen-0 figcaption"), "at the ▼ line on the wall")
}
