import test_tabs { css, open_tab, wait }
import ../viewer { clock_text }

with test_tabs

test "Close puts the inquiry away, brings back both screens and leaves the tape where it is" {
  tab = open_tab("/")
  tab.set_frame_rate(4)
  tab.click("Result")
  tab.click("Follow the blame: year 60")
  wait(2s)
  expect tab.is_visible("The inquiry") and tab.texts(css(".caption")) == ["Derek Haigh"]

  tab.click("Close")
  expect not tab.is_visible("The inquiry")
  expect tab.texts(css(".caption")) == ["Morag Tweedie", "Derek Haigh"]
  expect tab.value("Timeline") == "9389" and clock_text(tab) == "Year 60"
}
