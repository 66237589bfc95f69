import test_tabs { BrowserTab, css, open_tab }
import ../afternoon/clock
import ../game/fixture { Fixture }
import ../game/rounds { Round }
import ../replay/footage { tumble_starts }
import ../viewer { named, pick, scrub }

with test_tabs

test "the score at tea is the number of stones in each wall" {
  tab = open_tab("/")
  expect tab.texts(css(".score")) == ["0", "0"]
  scrub(tab, clock.tea)
  expect tab.texts(css(".score")) == ["33", "33"]
  expect tab.count(css("#screen-1 .in-wall:not(.wedge)")) == 33
}

test "the statistics at full time are those of the walls that are left" {
  (tab, game) = (open_tab("/"), Fixture(Round.final.seed))
  scrub(tab, ticks.full_time)
  for side, future in [game.home, game.away] {
    (pieces, lost) = (future.century.walls[100].pieces, 19 * side)
    grams = pieces.sum(piece => piece.outline.grams())
    microns =
      pieces.map(piece => future.century.tallies[100][piece.part.stone].moved()).max() else 0
    expect tab.texts(css("#statistics .side-{side} b")) == [
      "{future.turns.size - lost}",
      "{future.turns.flat_map(turn => turn.rejected).size}",
      "{tab.count(css("#screen-{side} .in-wall.wedge"))}",
      "{(F64(grams) / 1000.0).round().to_int_clamped().with_commas()} kg",
      "{microns / 1000} mm",
      "{lost}",
      "{779 * side}",
    ]
    expect tab.texts(css(".score"))[side]
      == "{100 * (future.turns.size - lost) / future.turns.size}%"
  }
}

test "Derek's stone-years count up with the clock in the final, and down again on the way back" {
  set_time_limit(120s)
  tab = open_tab("/")
  expect tab.texts(css("#statistics dt"))[5..] == ["Stones lost", "Stone-years lost"]
  readings = [
    (clock.tea, "0", "0"),
    (tumble_starts(60), "0", "0"),
    (tumble_starts(60) + 1, "19", "19"),
    (ticks.Season.spring.ends(60) - 1, "19", "19"),
    (ticks.Season.frost.starts(61), "19", "38"),
    (ticks.Season.spring.ends(61) - 1, "19", "38"),
    (ticks.full_time, "19", "779"),
  ]

  for (tick, stones, stone_years) in readings.list() + readings.reversed() {
    scrub(tab, tick)
    expect tab.texts(css("#statistics .side-1 b"))[5..] == [stones, stone_years]
  }
}

test "the belly cam is on the stone that's about to fall" {
  (tab, century) = (open_tab("/"), Fixture(Round.final.seed).away.century)
  first = century.tumbles[0].falls[0].stone
  for year in [20, 60] {
    scrub(tab, ticks.Season.spring.starts(year))
    expect tab.texts(css("#screen-1 .end-on b"))
      == ["{century.tallies[year][first].moved() / 1000} mm"]
  }
}

// How thick the footing is where a screen's belly cam cuts it. Any rubble is drawn before it.
fn footing_on(tab: BrowserTab, side: Int) -> Text? {
  for nth in 1..=tab.count(css("#screen-{side} .slice")) {
    slice = css("#screen-{side} .slice:nth-child({nth + 1})")
    out = tab.attribute(slice, "x")?.to_int() else panic("it's a number")
    if out < 180 { return tab.attribute(slice, "height") }
  }

  panic("the cam cuts the wall")
}

test "with Pebblé flipped, the two belly cams show the same untouched footing" {
  set_time_limit(120s)
  tab = open_tab("/")
  pick(tab, 1, named("Pebblé"))
  tab.click("Flip it")
  tab.click("Big freeze")
  expect footing_on(tab, 0) == footing_on(tab, 1)
}

test "both futures get the same cameras all century, whether both tumble, or either, or neither" {
  set_time_limit(120s)
  (side, name, option) = each(
    (1, "Pebblé", "Flip it"),
    (1, "Pebblé", "Wedge it"),
    (0, "Dusty Nobby", "Flip it"),
    (0, "Old Keith", "Flip it"),
  )
  tab = open_tab("/")
  pick(tab, side, named(name))
  tab.click(option)
  for year in [1, 61, 100] {
    scrub(tab, ticks.Season.spring.starts(year), [])
    shots = [0, 1].map(screen => tab.attribute(css("#screen-{screen} .picture"), "viewBox"))
    expect shots[0] == shots[1] and footing_on(tab, 0) == footing_on(tab, 1)
  }
}
