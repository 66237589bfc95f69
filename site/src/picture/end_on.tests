import test_tabs { BrowserTab, css, open_tab }
import ../game/fixture { Fixture }
import ../game/rounds { Round }
import ../replay/footage { Footage, tumble_ends, tumble_starts, tumble_years }
import ../replay/ticks { Season, first_winter, full_time }
import ../viewer { futures, named, pebble, pick, real_walls, scrub }
import ../wall/outline { column_mm }
import ./boxes { are_apart, is_inside }

with test_tabs

test "the belly cam is on the stone that's about to fall" {
  (tab, century) = (open_tab("/"), Fixture(Round.final.seed).away.century)
  first = century.tumbles[0].falls[0].stone
  for year in [20, 60] {
    scrub(tab, tumble_starts(year))
    expect tab.texts(css("#screen-1 .end-on b"))
      == ["{century.tallies[year][first].moved() / 1000} mm"]
  }
}

// How thick the footing is where a screen's belly cam cuts it. Any rubble is drawn before it.
pub fn footing_on(tab: BrowserTab, side: Int) -> Text? {
  for nth in 1..=tab.count(css("#screen-{side} .slice")) {
    slice = css("#screen-{side} .slice:nth-child({nth + 1})")
    out = tab.attribute(slice, "x")?.to_int() else panic("it's a number")
    if out < 180 { return tab.attribute(slice, "height") }
  }

  panic("the cam cuts the wall")
}

test "with Pebblé flipped, the two belly cams show the same untouched footing" {
  set_time_limit(120s)
  tab = open_tab("/")
  pick(tab, 1, named("Pebblé"))
  tab.click("Flip it")
  tab.click("Big freeze")
  expect footing_on(tab, 0) == footing_on(tab, 1)
}

test "with Pebblé flipped, the cam reads less than Belly, and its caption points to where it cuts" {
  set_time_limit(120s)
  tab = open_tab("/")
  pick(tab, 1, pebble())
  tab.click("Flip it")
  tab.click("Result")
  expect tab.texts(css("#screen-0 .end-on b")) == ["100 mm"]
  expect tab.texts(css("#statistics .side-0 b"))[4] == "150 mm"
  expect tab.count(css("#screen-0 .picture .slice-mark")) == 1
  expect tab.has_text(css("#screen-0 figcaption"), "A slice at the ▼ line")
}

test "the wall is marked whenever the cam is showing, and only then" {
  set_time_limit(120s)
  tab = open_tab("/")
  pick(tab, 1, pebble())

  // The close-up of a standing stone has no cam, which comes back once the stone has fallen.
  for (tick, cams) in [(first_winter, 0), (full_time, 1)] {
    scrub(tab, tick)
    expect tab.count(css(".end-on")) == cams and tab.count(css(".slice-mark")) == cams
  }

  tab.press("escape")
  tab.click("Pen")
  for (tick, cams) in [(first_winter - 1, 0), (first_winter, 2)] {
    scrub(tab, tick)
    expect tab.count(css(".end-on")) == cams and tab.count(css(".slice-mark")) == cams
  }
}

fn numbers_in(tab: BrowserTab, selector: Str, name: Str) -> List<Int> {
  text = tab.attribute(css(selector), name) else panic("it has one")
  text.replace("(", " ").words().list().filter_map(word => word.to_int())
}

// The mark has to be in the shot, and the cam has to show just the stones that the mark crosses.
fn expect_true_mark(tab: BrowserTab, side: Int, feed: Footage, tick: Int) {
  x = numbers_in(tab, "#screen-{side} .slice-mark", "transform")[0]
  shot = numbers_in(tab, "#screen-{side} .picture", "viewBox")
  expect shot[0] + 50 <= x <= shot[0] + shot[2] - 50

  column = x / column_mm
  crossed = feed.scene_at(tick).solids.filter(solid => solid.outline.covers(column))
  expect tab.count(css("#screen-{side} .slice")) == crossed.size > 0
  for solid in crossed {
    (low, high) = (solid.outline.low_at(column), solid.outline.high_at(column))
    slice = ".slice[x='{solid.out}'][y='{-high}'][height='{high - low}']"
    expect tab.count(css("#screen-{side} {slice}")) == 1
  }
}

// With Gentle Wilf flipped, the cam moves to one end of the wall while the shot is on the other.
test "the mark is where the cam cuts, and is in the shot, as the cam moves from tumble to tumble" {
  set_time_limit(120s)
  (round, flipped) = each<(Round, Text?)>((:quarter_final, none), (:derby, "Gentle Wilf"))
  tab = open_tab("/")
  var feeds = real_walls(Fixture(round.seed))
  tab.type("Match", round.title)
  if flipped is some(name) {
    made = futures(round, :derek, name, :flip)
    feeds = [made.original, made.yours]
    pick(tab, 1, named(name, round))
    tab.click("Flip it")
  }

  years = tumble_years(feeds)
  for year in years {
    for tick in [tumble_ends(year) - 100, Season.spring.ends(year)] {
      scrub(tab, tick, years)
      for side, feed in feeds { expect_true_mark(tab, side, feed, tick) }
    }
  }
}

test "on a phone or a desktop, the cam covers none of Morag's rubble, and can still be read" {
  set_time_limit(120s)
  (round, fallen, reading) = each((Round.quarter_final, 8, "145 mm"), (Round.upset, 7, "144 mm"))
  tab = open_tab("/")
  tab.type("Match", round.title)
  tab.click("Result")
  for width in [390, 1280] {
    tab.resize(width, 900)
    cam = tab.bounding_box(css("#screen-0 .end-on"))
    rubble = tab.bounding_boxes(css("#screen-0 .in-grass:not(.wedge)"))
    expect rubble.size == fallen and rubble.all(stone => are_apart(stone, cam))
    expect tab.texts(css("#screen-0 .end-on b")) == [reading]
    expect tab.bounding_box(css("#screen-0 .end-on b")).height >= 15.0
    expect tab.bounding_box(css("#screen-0 .end-on svg")).height >= 60.0
  }
}

// Being clear of the pictures, it covers no stone at any moment of any future.
test "at any width, the cam is whole, is clear of pictures and buttons, and doesn't move the timeline" {
  set_time_limit(180s)
  tab = open_tab("/")
  tab.type("Match", "The Dales Derby")
  for width in [320, 390, 650, 860, 1000, 1280] {
    tab.resize(width, 1800)
    tab.click("Tools down")
    timeline = tab.bounding_box(css(".timeline"))
    tab.click("Result")
    expect tab.bounding_box(css(".timeline")) == timeline
    for side in 0..2 {
      cam = tab.bounding_box(css("#screen-{side} .end-on"))
      others = tab.bounding_boxes(css(".screen, .inquiries button"))
      expect others.size == 2 + 3 and others.all(other => are_apart(cam, other))
      expect is_inside(tab.bounding_box(css("#screen-{side} figcaption")), cam)
      expect not tab.overflows_horizontally(css("#screen-{side}"))
    }
  }
}
