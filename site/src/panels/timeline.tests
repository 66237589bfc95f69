import test_tabs { css, open_tab, wait }
import ../game/fixture { Fixture }
import ../game/rounds { Round }
import ../replay/reel { Reel }
import ../viewer { clock_text, scrub }

with test_tabs

test "the chart has each wall's stones, belly and tumbles, where the slider finds them" {
  (tab, game) = (open_tab("/"), Fixture(Round.final.seed))
  (century, falls_at) = (game.away.century, Reel([60]).frame_of(tumble_starts(60)))
  expect tab.count(css(".side-0 .laid")) == game.home.turns.size
  expect tab.count(css(".side-0 .tumble")) == 0
  expect tab.attribute(css(".side-1 .tumble"), "x") == "{falls_at}"

  belly_mm = century.tallies[60][century.tumbles[0].falls[0].stone].moved() / 1000
  curve = tab.attribute(css(".side-1 .belly"), "d") else ""
  expect curve.contains("L{falls_at} -{F64(belly_mm) / 10.0}L")

  frost_at = Reel([60]).frame_of(Season.frost.middle(40))
  expect tab.count(css(".frost[d='M{frost_at} 64v-{game.weather[39].frost.severity}']")) == 1
  expect tab.count(css(".sheep"))
    == game.weather.count(winter => winter.ewes.sum(ewe => ewe.lean_kg) > 0)
}

test "a highlight jumps to its moment, and a tumble's plays it" {
  tab = open_tab("/")
  tab.set_frame_rate(5)
  tab.click("Before tea")
  expect clock_text(tab) == "2:56 pm"
  tab.click("Year 60 tumble")
  expect clock_text(tab) == "Year 60" and tab.count(css(".in-air")) == 0
  wait(2s)
  expect tab.count(css(".in-air:not(.wedge)")) == 19
  tab.click("Result")
  wait(1s)
  expect clock_text(tab) == "Full time"
}

test "the keys step and leap, and stop at the ends" {
  tab = open_tab("/")
  tab.press("j")
  tab.press("l")
  expect clock_text(tab) == "1:10 pm"
  tab.press("left")
  expect clock_text(tab) == "1:09 pm"
  scrub(tab, ticks.full_time)
  tab.press("right")
  expect clock_text(tab) == "Full time"
}

test "the jog wheel turns only while it's held" {
  tab = open_tab("/")
  tab.point_at(css(".jog"), 10.0, 10.0)
  tab.pointer_down()
  tab.point_at(css(".jog"), 90.0, 10.0)
  tab.pointer_up()
  tab.point_at(css(".jog"), 20.0, 10.0)
  expect clock_text(tab) == "1:02 pm"
}
