import test_tabs { css, open_tab }

with test_tabs

test "P takes the pen off both screens, and P again brings it back" {
  tab = open_tab("/")
  tab.click("Tools down")
  for pens in [[0, 0], [1, 1]] {
    tab.press("p")
    expect [0, 1].map(side => tab.count(css("#screen-{side} .pen"))) == pens
  }
}

test "K starts the replay and stops it again, and so does Space on the timeline" {
  (tab, is_on_timeline) = (open_tab("/"), each(false, true))
  tab.click("Tools down")
  for label in ["Pause", "Play"] {
    if is_on_timeline { tab.press_in("Timeline", "space") } else { tab.press("k") }
    expect tab.texts(css(".transport .play")) == [label]
  }
}
