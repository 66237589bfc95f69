import test_tabs { css, open_tab, wait }
import ./afternoon/clock
import ./replay/ticks
import ./viewer { clock_text, scrub }
import ./winters/weather { forecast }

with test_tabs

test "the replay plays at the chosen speed, and stays where it's paused" {
  tab = open_tab("/")
  tab.set_frame_rate(10)
  tab.click("Play")
  wait(2250ms)
  expect clock_text(tab) == "1:06 pm"
  tab.click("4×")
  wait(1s)
  tab.click("Pause")
  wait(5s)
  expect clock_text(tab) == "1:18 pm"
}

test "the replay stops at full time, and then plays from the start" {
  tab = open_tab("/")
  scrub(tab, ticks.full_time - 100)
  tab.click("Play")
  wait(1s)
  expect clock_text(tab) == "Full time"
  tab.click("Play")
  expect clock_text(tab) == "1:00 pm"
}

test "scrubbing takes over from playing, and shows the stones that have fallen" {
  tab = open_tab("/")
  tab.click("Play")
  scrub(tab, ticks.Season.frost.starts(61))
  wait(2s)
  expect clock_text(tab) == "Year 61"
  expect tab.count(css("#screen-1 .in-grass:not(.wedge)")) == 19
  expect tab.count(css("#screen-0 .in-grass")) == 0
}

test "another match starts from its kick-off" {
  tab = open_tab("/")
  scrub(tab, ticks.full_time)
  tab.type("Match", "The Great Upset")
  expect clock_text(tab) == "1:00 pm"
}

test "both wallers stop for tea, and the same sheep lean on both walls" {
  set_time_limit(120s)
  tab = open_tab("/")
  scrub(tab, clock.tea + 300)
  expect tab.count(css(".doing-drinking_tea")) == 2 and tab.count(css(".ewe")) == 0

  weather = forecast(Round.final.seed)
  for year in 1..=12 {
    scrub(tab, ticks.Season.grazing.middle(year))
    leaning = weather[year - 1].ewes.count(ewe => ewe.lean_kg > 0)
    expect tab.count(css("#screen-0 .leaning")) == leaning
    expect tab.count(css("#screen-1 .leaning")) == leaning
  }
}

test "the first screen says what to do" {
  tab = open_tab("/")
  tab.click("Kick off")
  expect tab.is_visible("Pause") and not tab.is_visible("Kick off")
}

test "Help says how a match is won" {
  tab = open_tab("/")
  tab.click("Help")
  expect tab.is_visible("How a match is won")
  expect tab.has_text(css("dialog"), "The wall that has lost fewer stone-years at full time wins.")
  expect tab.has_text(
    css("dialog"),
    "not every match can be overturned by mending the loser's wall.",
  )
}

test "the page fits a phone" {
  set_time_limit(120s)
  tab = open_tab("/")
  tab.resize(360, 740)
  for control in [
    "Result",
    "Follow the blame: year 60",
    "The choice",
    "Deal with Pebblé",
    "Flip it",
    "Team sheet",
  ] {
    tab.click(control)
    expect not tab.overflows_horizontally(css("html"))
  }
}

test "the arrow keys move between the tabs without moving the replay" {
  tab = open_tab("/")
  tab.press_in("The numbers", "right")
  expect tab.is_visible("Team sheet, at full time") and tab.value("Timeline") == "0"
}

test "the page stands up to random use" {
  set_time_limit(180s)
  tab = open_tab("/")
  tab.set_frame_rate(2)
  tab.click("Result")
  tab.run_random_steps(30)
}
