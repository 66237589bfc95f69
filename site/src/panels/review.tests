import test_tabs { css, open_tab, wait }
import ../game/fixture { Fixture }
import ../game/rounds { Round }
import ../replay/footage { tumble_starts }
import ../replay/reel { Reel }
import ../replay/ticks { Season }
import ../viewer { bring_on, clock_text, named, pebble, pick, scrub }

with test_tabs

test "the blame for year sixty leads back to one stone just before tea" {
  set_time_limit(120s)
  (tab, game) = (open_tab("/"), Fixture(Round.final.seed))
  tumble = game.away.century.tumbles[0]
  moved = game.away.century.tallies[60][pebble()].moved()
  tab.set_frame_rate(4)
  tab.click("Result")
  tab.click("Follow the blame: year 60")
  wait(2s)
  expect clock_text(tab) == "Year 60" and tab.has_text(css(".finding"), "That's 19 stones")
  grams = [59, 60].map(
    year => game.away.century.walls[year].pieces.sum(piece => if piece.part.is_wedge {
      0
    } else {
      piece.outline.grams()
    })
  )
  expect tab.has_text(css(".finding"), ", {(grams[0] - grams[1] + 500) / 1000} kg in all")

  tab.click("Wind it back")
  wait(2s)
  expect tab.has_text(css(".finding"), "who's on Pebblé. Pebblé has crept out {moved / 1000} mm")
  expect tab.count(css(".in-grass")) == 0
  expect tab.count(css(".trail path")) == blame.trail(game.away.century, tumble).fallers.size - 1

  tab.click("Wind it back")
  wait(2s)
  expect clock_text(tab) == "Year 40" and game.weather[39].frost.severity == 10
  expect tab.texts(css(".suspects span")).first() == "Pebblé"
  suspects = tumble.shares.first_items(5)
  expect tab.texts(css(".suspects span"))
    == suspects.map(share => game.heap.stones[share.stone].name)
  expect tab.texts(css(".suspects b")) == suspects.map(share => "{share.microns * 100 / moved}%")

  tab.click("Wind it back")
  wait(2s)
  laid = game.away.finished_wall().pieces[
    game.away.finished_wall().index_of(pebble()) else panic("he was laid")
  ]
  expect clock_text(tab) == "3:00 pm" and tab.texts(css(".ring text")) == ["Pebblé"]
  expect tab.has_text(css(".finding"), "The kettle's on, and Derek grabs Pebblé.")
  expect tab.has_text(css(".finding"), "That leaves {laid.daylight.total()} mm of daylight")

  tab.click("Deal with Pebblé")
  expect tab.texts(css(".standing")) == ["Derek · Course 4"]
  expect clock_text(tab) == "3:00 pm" and tab.texts(css(".rating")) == ["Not rated"]
  tab.click("Result")
  expect tab.texts(css(".rating")) == ["1.9 rating"]
}

test "there's no blame to follow until something has fallen" {
  tab = open_tab("/")
  scrub(tab, tumble_starts(60))
  expect not tab.is_visible("Follow the blame: year 60")
  tab.click("Step forward")
  expect tab.is_visible("Follow the blame: year 60")
}

test "taking hold of the timeline stops the tape from winding" {
  tab = open_tab("/")
  tab.set_frame_rate(4)
  tab.click("Result")
  tab.click("Follow the blame: year 60")
  tab.click("The choice")
  wait(600ms)
  scrub(tab, tumble_starts(80))
  wait(3s)
  expect clock_text(tab) == "Year 80"
}

test "Morag isn't blamed for a gap that the viewer opened under her stone" {
  set_time_limit(120s)
  tab = open_tab("/")
  pick(tab, 0, named("Old Nobby"))
  for control in ["Swap for Old Wilf", "Result", "Follow the blame: year 73", "The choice"] {
    tab.click(control)
  }

  expect tab.texts(css(".finding")) == [
    "Morag lays Lucky Nobby without trying any other stone."
      + " As built, that left 5 mm of daylight. Your substitution has made it 115 mm.",
  ]
}

test "two tumbles in one spring have a button each, and each owns just its part of the rubble" {
  set_time_limit(120s)
  tab = open_tab("/")
  pick(tab, 0, named("Dusty Nobby"))
  tab.click("Flip it")
  tab.click("Result")
  expect tab.texts(css(".inquiries button"))
    == ["Follow the blame: year 100 (1 of 2)", "Follow the blame: year 100 (2 of 2)"]

  tab.click("Follow the blame: year 100 (2 of 2)")
  expect tab.count(css(".in-grass:not(.wedge)")) == 23
  expect tab.has_text(css(".finding"), "That's 6 stones, 233 kg in all, of the 23 on the grass.")
}

test "the tape winds back to the frost in which Johan Crag moved Alan Shearzone furthest" {
  set_time_limit(120s)
  tab = open_tab("/")
  tab.set_frame_rate(4)
  tab.type("Match", "The Quarter-Final")
  for control in ["Result", "Follow the blame: year 92", "Who moved it?"] { tab.click(control) }
  wait(2s)
  expect tab.value("Timeline") == "{Reel([51, 65, 92]).frame_of(Season.frost.middle(41))}"
  expect tab.texts(css(".finding")) == [
    "50% of Alan Shearzone's creep came from the rocking of Johan Crag."
      + " This was the worst year of it, with 231 kg on top and 38 mm of daylight beneath.",
  ]
}

test "Derek isn't blamed for leaving no daylight under a stone that the viewer tipped" {
  set_time_limit(120s)
  tab = open_tab("/")
  tab.type("Match", "The Quarter-Final")
  bring_on(tab, 1, named("Lucky Ron", :quarter_final), "Swap for Bobby Moraine")
  for control in ["Result", "Follow the blame: year 79", "Who moved it?"] { tab.click(control) }
  expect tab.texts(css(".exhibits small"))[2] == "Winter 8"
  expect tab.texts(css(".finding")) == [
    "22% of Dusty Wilf's creep came from its own rocking."
      + " This was the worst year of it, with 95 kg on top and a slope of 33 in 100.",
  ]

  tab.click("The choice")
  expect tab.texts(css(".finding")) == [
    "Derek lays Dusty Wilf without trying any other stone. It's the slope that makes it rock."
      + " As built, it sloped by 7 in 100. Your substitution has made it 33 in 100.",
  ]
}
