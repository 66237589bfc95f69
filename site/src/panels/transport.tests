import test_tabs { open_tab, wait }

with test_tabs

test "four seconds of play are 60 frames at ¼×, 240 at 1× and 960 at 4×" {
  set_time_limit(120s)
  (speed, reached) = each(("¼×", "1060"), ("1×", "1240"), ("4×", "1960"))
  tab = open_tab("/")
  tab.set_frame_rate(4)
  tab.type("Timeline", "1000")
  tab.click(speed)
  tab.click("Play")
  wait(4s)
  expect tab.value("Timeline") == reached
}
