import test_tabs { BrowserTab, css, open_tab }
import ../viewer { bring_on, pebble, rows_in }

with test_tabs

fn lines(tab: BrowserTab) -> List<Text> { rows_in(tab, "#tries", 4) }

fn try_on_pebble(tab: BrowserTab, options: [Str]) {
  for option in options {
    bring_on(tab, 1, pebble(), option)
    tab.click("Take it back")
  }
}

test "each try is listed once, best first, and a match keeps its list until a reload" {
  set_time_limit(180s)
  tab = open_tab("/")
  try_on_pebble(tab, [
    "Flip it",
    "Wedge it",
    "Swap for Gentle Des",
    "Swap for Lucky Ron",
    "Swap for Grumpy Nobby",
    "Flip it",
  ])
  bring_on(tab, 0, pebble(), "Swap for Gentle Des")
  tab.click("Your doing")
  six: List<Text> = [
    "Derek | Pebblé wedged | +779 | Derek",
    "Derek | Lucky Ron on for Pebblé | +779 | Morag",
    "Derek | Grumpy Nobby on for Pebblé | +719 | Morag",
    "Derek | Pebblé flipped | +683 | Morag",
    "Derek | Gentle Des on for Pebblé | +589 | Morag",
    "Morag | Gentle Des on for Pebblé | −20 | Morag",
  ]

  expect lines(tab) == six[..5] + ["Morag | Gentle Des on for Pebblé In force | −20 | Morag"]
  tab.type("Match", "The Semi-Final")
  expect lines(tab).is_empty() and tab.has_text(css("#tries"), "None yet.")
  tab.type("Match", "The Cup Final")
  expect lines(tab) == six and tab.texts(css(".caption")) == ["Morag Tweedie", "Derek Haigh"]

  tab.reload()
  tab.click("Your doing")
  expect lines(tab).is_empty() and tab.has_text(css("#tries"), "None yet.")
}
