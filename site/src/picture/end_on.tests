import test_tabs { BrowserTab, css, open_tab }
import ../analysis/highlights { tumble_years }
import ../game/fixture { Fixture }
import ../game/rounds { Round }
import ../game/substitution { Substitution, substitute }
import ../replay/footage { Footage, tumble_ends }
import ../replay/ticks { Season, first_winter, full_time }
import ../viewer { named, pebble, pick, scrub }
import ../wall/outline { column_mm }

with test_tabs

test "with Pebblé flipped, the cam reads less than Belly, and its caption points to where it cuts" {
  set_time_limit(120s)
  tab = open_tab("/")
  pick(tab, 1, pebble())
  tab.click("Flip it")
  tab.click("Result")
  expect tab.texts(css("#screen-0 .end-on b")) == ["100 mm"]
  expect tab.texts(css("#statistics .side-0 b"))[4] == "150 mm"
  expect tab.count(css("#screen-0 .picture .slice-mark")) == 1
  expect tab.has_text(css("#screen-0 figcaption"), "A slice at the ▼ line")
}

test "the wall is marked whenever the cam is showing, and only then" {
  set_time_limit(120s)
  tab = open_tab("/")
  pick(tab, 1, pebble())

  // The close-up of a standing stone has no cam, which comes back once the stone has fallen.
  for (tick, cams) in [(first_winter, 0), (full_time, 1)] {
    scrub(tab, tick)
    expect tab.count(css(".end-on")) == cams and tab.count(css(".slice-mark")) == cams
  }

  tab.press("escape")
  tab.click("Pen")
  for (tick, cams) in [(first_winter - 1, 0), (first_winter, 2)] {
    scrub(tab, tick)
    expect tab.count(css(".end-on")) == cams and tab.count(css(".slice-mark")) == cams
  }
}

fn numbers_in(tab: BrowserTab, selector: Str, name: Str) -> List<Int> {
  text = tab.attribute(css(selector), name) else panic("it has one")
  text.replace("(", " ").words().list().filter_map(word => word.to_int())
}

// The mark has to be in the shot, and the cam has to show just the stones that the mark crosses.
fn expect_true_mark(tab: BrowserTab, side: Int, feed: Footage, tick: Int) {
  x = numbers_in(tab, "#screen-{side} .slice-mark", "transform")[0]
  shot = numbers_in(tab, "#screen-{side} .picture", "viewBox")
  expect shot[0] + 50 <= x <= shot[0] + shot[2] - 50

  column = x / column_mm
  crossed = feed.scene_at(tick).solids.filter(solid => solid.outline.covers(column))
  expect tab.count(css("#screen-{side} .slice")) == crossed.size > 0
  for solid in crossed {
    (low, high) = (solid.outline.low_at(column), solid.outline.high_at(column))
    slice = ".slice[x='{solid.out}'][y='{-high}'][height='{high - low}']"
    expect tab.count(css("#screen-{side} {slice}")) == 1
  }
}

// With Gentle Wilf flipped, the cam moves to one end of the wall while the shot is on the other.
test "the mark is where the cam cuts, and is in the shot, as the cam moves from tumble to tumble" {
  set_time_limit(120s)
  (round, flipped) = each<(Round, Text?)>((:quarter_final, none), (:derby, "Gentle Wilf"))
  (tab, game) = (open_tab("/"), Fixture(round.seed))
  var futures = [game.home, game.away]
  tab.type("Match", round.title)
  if flipped is some(name) {
    offer = Substitution { waller: :derek, stone: named(name, round), change: :flip }
    futures = [game.away, Frozen.of(substitute(game, offer))]
    pick(tab, 1, offer.stone)
    tab.click("Flip it")
  }

  feeds = futures.map(future => Footage(game.heap, future))
  years = tumble_years(feeds)
  for year in years {
    for tick in [tumble_ends(year) - 100, Season.spring.ends(year)] {
      scrub(tab, tick, years)
      for side, feed in feeds { expect_true_mark(tab, side, feed, tick) }
    }
  }
}
