import test_tabs { css, open_tab }
import ../afternoon/clock
import ../game/fixture { Fixture }
import ../game/rounds { Round }
import ../replay/footage { tumble_starts }
import ../viewer { scrub }

with test_tabs

test "the score at tea is the number of stones in each wall" {
  tab = open_tab("/")
  expect tab.texts(css(".score")) == ["0", "0"]
  scrub(tab, clock.tea)
  expect tab.texts(css(".score")) == ["33", "33"]
  expect tab.count(css("#screen-1 .in-wall:not(.wedge)")) == 33
}

test "the statistics at full time are those of the walls that are left" {
  (tab, game) = (open_tab("/"), Fixture(Round.final.seed))
  scrub(tab, ticks.full_time)
  for side, future in [game.home, game.away] {
    (pieces, lost) = (future.century.walls[100].pieces, 19 * side)
    grams = pieces.sum(piece => piece.outline.grams())
    microns =
      pieces.map(piece => future.century.tallies[100][piece.part.stone].moved()).max() else 0
    expect tab.texts(css("#statistics .side-{side} b")) == [
      "{future.turns.size - lost}",
      "{future.turns.flat_map(turn => turn.rejected).size}",
      "{tab.count(css("#screen-{side} .in-wall.wedge"))}",
      "{(F64(grams) / 1000.0).round().to_int_clamped().with_commas()} kg",
      "{microns / 1000} mm",
      "{lost}",
      "{779 * side}",
    ]
    expect tab.texts(css(".score"))[side]
      == "{100 * (future.turns.size - lost) / future.turns.size}%"
  }
}

test "Derek's stone-years count up with the clock in the final, and down again on the way back" {
  set_time_limit(120s)
  tab = open_tab("/")
  expect tab.texts(css("#statistics dt"))[5..] == ["Stones lost", "Stone-years lost"]
  readings = [
    (clock.tea, "0", "0"),
    (tumble_starts(60), "0", "0"),
    (tumble_starts(60) + 1, "19", "19"),
    (ticks.Season.spring.ends(60) - 1, "19", "19"),
    (ticks.Season.frost.starts(61), "19", "38"),
    (ticks.Season.spring.ends(61) - 1, "19", "38"),
    (ticks.full_time, "19", "779"),
  ]

  for (tick, stones, stone_years) in readings.list() + readings.reversed() {
    scrub(tab, tick)
    expect tab.texts(css("#statistics .side-1 b"))[5..] == [stones, stone_years]
  }
}
