import test_tabs { BrowserTab, css, open_tab, wait }
import ../picture/boxes { is_between_sides }
import ../replay/footage { tumble_starts }
import ../replay/ticks { Season }
import ../viewer { bring_on, clock_text, named, pebble, pick, rows_in, scrub, wedge_selector }

with test_tabs

fn lines(tab: BrowserTab) -> List<Text> {
  rows_in(tab, "#tries", 5)
    .map(line => "{line.strip_suffix(" | Play it") else panic("each has a button")}")
}

fn try_on_pebble(tab: BrowserTab, options: [Str]) {
  for option in options {
    bring_on(tab, 1, pebble(), option)
    tab.click("Take it back")
  }
}

test "each try is listed once, best first, and a match keeps its list until a reload" {
  set_time_limit(180s)
  tab = open_tab("/")
  try_on_pebble(tab, [
    "Flip it",
    "Wedge it",
    "Swap for Gentle Des",
    "Swap for Lucky Ron",
    "Swap for Grumpy Nobby",
    "Flip it",
  ])
  bring_on(tab, 0, pebble(), "Swap for Gentle Des")
  tab.click("Your doing")
  six: List<Text> = [
    "Derek | Pebblé wedged | +779 | Derek",
    "Derek | Lucky Ron on for Pebblé | +779 | Morag",
    "Derek | Grumpy Nobby on for Pebblé | +719 | Morag",
    "Derek | Pebblé flipped | +683 | Morag",
    "Derek | Gentle Des on for Pebblé | +589 | Morag",
    "Morag | Gentle Des on for Pebblé | −20 | Morag",
  ]

  expect lines(tab) == six[..5] + ["Morag | Gentle Des on for Pebblé In force | −20 | Morag"]
  tab.type("Match", "The Semi-Final")
  expect lines(tab).is_empty() and tab.has_text(css("#tries"), "None yet.")
  tab.type("Match", "The Cup Final")
  expect lines(tab) == six and tab.texts(css(".caption")) == ["Morag Tweedie", "Derek Haigh"]

  tab.reload()
  tab.click("Your doing")
  expect lines(tab).is_empty() and tab.has_text(css("#tries"), "None yet.")
}

const play_flip = "Play it: Pebblé flipped, in Derek's wall"
const play_wedge = "Play it: Pebblé wedged, in Derek's wall"

fn total(tab: BrowserTab) -> Text { tab.texts(css("#report .total dd")).join("") }

// The flip has been tried, and the wedge is in force.
fn open_two_tries() -> BrowserTab {
  tab = open_tab("/")
  tab.set_frame_rate(2)
  try_on_pebble(tab, ["Flip it"])
  bring_on(tab, 1, pebble(), "Wedge it")
  tab.click("Your doing")
  tab
}

test "a try that's played takes the place of the one in force, at the same moment" {
  set_time_limit(120s)
  tab = open_two_tries()
  wedge = css("#screen-1 {wedge_selector(pebble())}")
  scrub(tab, Season.frost.middle(90))
  expect total(tab) == "+589" and tab.count(wedge) == 1

  tab.click(play_flip)
  expect clock_text(tab) == "Year 90" and total(tab) == "+553" and tab.count(wedge) == 0
  expect tab.texts(css(".caption")) == ["As Derek built it", "Pebblé flipped"]
  expect lines(tab)
    == ["Derek | Pebblé wedged | +779 | Derek", "Derek | Pebblé flipped In force | +683 | Morag"]
}

test "playing a try closes a card or an inquiry, and stops the tape" {
  set_time_limit(120s)
  tab = open_two_tries()
  scrub(tab, tumble_starts(70))
  if each(true, false) {
    pick(tab, 1, pebble())
    tab.click("Play")
  } else {
    tab.click("Follow the blame: year 60")
  }

  expect tab.count(css("#desk")) == 1
  moment = clock_text(tab)
  tab.click(play_flip)
  wait(3s)
  expect tab.count(css("#desk")) == 0 and tab.is_visible("Play") and clock_text(tab) == moment
}

test "a moment in one try's slow motion is kept by a try that has no frame for it" {
  set_time_limit(120s)
  tab = open_two_tries()
  tab.click(play_flip)

  // The wedge's next frame after the second of these is in year 86.
  for tick in [tumble_starts(85) + 101, Season.spring.ends(85) - 5] {
    scrub(tab, tick, [60, 85])
    frame = tab.value("Timeline")
    tab.click(play_wedge)
    expect clock_text(tab) == "Year 85" and total(tab) == "+494"
    tab.click(play_flip)
    expect tab.value("Timeline") == frame
  }

  tab.click(play_wedge)
  tab.click("Step forward")
  expect clock_text(tab) == "Year 86"
}

test "the Difference switch stays off from try to try, and is on again when it comes back" {
  set_time_limit(120s)
  tab = open_two_tries()
  tab.click("Difference")
  tab.click(play_flip)
  expect tab.attribute("Difference", "aria-pressed") == "false"
  tab.click("Take it back")
  tab.click(play_wedge)
  expect tab.attribute("Difference", "aria-pressed") == "true"
  expect tab.texts(css(".caption")) == ["As Derek built it", "Pebblé wedged"]
}

test "in a window of any width, every column of the report and of the list is in view" {
  set_time_limit(120s)
  tab = open_tab("/")
  tab.type("Match", "The Dales Derby")
  bring_on(tab, 1, named("Gentle Nobby", :derby), "Swap for Silent Norman")
  tab.click("Result")
  tab.click("Your doing")
  expect tab.has_text(css("#report tbody"), "Hastened")
  for width in [360, 390, 650, 870, 1000, 1280] {
    tab.resize(width, 900)
    expect not tab.overflows_horizontally(css("html"))
    for panel in ["#report", "#tries"] {
      (frame, cells) = (tab.bounding_box(css(panel)), tab.bounding_boxes(css("{panel} td")))
      expect cells.size >= 5 and cells.all(cell => is_between_sides(cell, frame))
    }
  }
}
