// A moment looks the same however it's reached. Each test takes a still of it, and then comes at it
// by other ways. They run in Chromium, which can say where every shape is drawn.
import test_tabs { BoundingBox, BrowserTab, css, open_tab, wait }
import ../afternoon/clock
import ../game/fixture { Fixture }
import ../game/rounds { Round }
import ../replay/footage { tumble_starts, tumble_years }
import ../replay/ticks { Season }
import ../viewer { bring_on, pebble, real_walls, scrub, stone_selector }

with test_tabs

// `paint` has a selector for each part of the two pictures, which matches only while that part is
// painted as it was. It would still match if the part gained a class, so `marked` counts those that
// come and go.
data Still {
  frame: Int,
  words: Text,
  shapes: List<BoundingBox>,
  outlines: List<Text?>,
  paint: List<Text>,
  marked: Int,
}

const comings_and_goings = ".leaning, .penned, .pen[mask], mask g, .mark.gain"

// A mask has no box to measure, so its holes count as paint.
fn shapes_on(tab: BrowserTab) -> List<BoundingBox> {
  tab.bounding_boxes(css("#screens svg :not(mask, mask *), .timeline svg *"))
}

// A box would miss a change within it, so the shot, the wall's heart and one stone are read in
// full.
fn outlines_on(tab: BrowserTab) -> List<Text?> {
  drawn = "#screen-1 {stone_selector(pebble())}"
  [
    tab.attribute(css("#screen-1 .picture"), "viewBox"),
    tab.attribute(css("#screen-1 .heart"), "d"),
    tab.attribute(css(drawn), "transform"),
    tab.attribute(css("{drawn} .face"), "d"),
  ]
}

fn paint_on(tab: BrowserTab, side: Int) -> List<Text> {
  var selectors = List<Text>()
  for child in 1..=tab.count(css("#screen-{side} .picture > *")) {
    part = "#screen-{side} .picture > :nth-child({child})"
    selectors.push(pinned(tab, part, ["class", "fill", "opacity"]))
    if tab.count(css("{part} .bulge")) > 0 {
      selectors.push(pinned(tab, "{part} .bulge", ["opacity"]))
    }
  }

  for nth in 1..=tab.count(css("#screen-{side} mask g")) {
    hole = pinned(tab, "#screen-{side} mask g:nth-of-type({nth})", ["transform"])
    selectors.push(pinned(tab, "{hole} > :last-child", ["d"]))
  }

  selectors
}

fn pinned(tab: BrowserTab, selector: Str, names: [Text]) -> Text {
  pins = names.map(name => match tab.attribute(css(selector), name) {
    // An element's classes can come in any order.
    some(value) if name == "class" => ".{value.replace(" ", ".")}"
    some(value) => "[{name}='{value}']"
    none => ":not([{name}])"
  })

  "{selector}{pins.join("")}"
}

fn still_of(tab: BrowserTab) -> Still {
  Still {
    frame: tab.value("Timeline").to_int() else panic("it's a slider"),
    words: tab.screen(),
    shapes: shapes_on(tab),
    outlines: outlines_on(tab),
    paint: paint_on(tab, 0) + paint_on(tab, 1),
    marked: tab.count(css(comings_and_goings)),
  }
}

fn expect_to_see(tab: BrowserTab, still: Still) {
  expect tab.screen() == still.words
  expect shapes_on(tab) == still.shapes
  expect outlines_on(tab) == still.outlines
  expect tab.count(css(still.paint.join(", "))) == still.paint.size
  expect tab.count(css(comings_and_goings)) == still.marked
}

// The window is too tall to scroll, which would move every shape.
fn tune_in() -> BrowserTab {
  tab = open_tab("/")
  tab.resize(1280, 1800)
  tab.set_frame_rate(5)
  tab
}

fn jump(tab: BrowserTab, frame: Int) { tab.type("Timeline", "{frame}") }

fn play_a_second(tab: BrowserTab) {
  tab.click("Play")
  wait(1s)
  tab.click("Pause")
}

// Something has to be moving at this moment, so that a nearby frame would look different.
fn step_back_to(tab: BrowserTab, still: Still) {
  // This has the wall drawn afresh at full time, so anything that a stone keeps from then will
  // show.
  jump(tab, 0)
  tab.click("Result")
  jump(tab, still.frame + 4)
  expect shapes_on(tab) != still.shapes
  tab.click("Step back")
}

test "both screens look the same played up to, stepped back to, or jumped to from any match" {
  set_time_limit(180s)
  (round, tick) = each(
    (Round.final, clock.tea - 85),
    (Round.final, Season.frost.starts(39) + 120),
    (Round.final, tumble_starts(60) + 70),
    (Round.semi_final, Season.frost.starts(39) + 120),
    (Round.quarter_final, Season.frost.starts(82) + 400),
    (Round.derby, tumble_starts(86) + 70),
    (Round.upset, 4 * 3600),
  )
  (tab, game) = (tune_in(), Fixture(round.seed))
  tab.type("Match", round.title)
  scrub(tab, tick, tumble_years(real_walls(game)))
  play_a_second(tab)
  played = still_of(tab)

  step_back_to(tab, played)
  expect_to_see(tab, played)

  jump(tab, 0)
  jump(tab, played.frame)
  expect_to_see(tab, played)

  for chosen in [Round.all[(Int(round) + 1) % Round.all.size], round] {
    tab.type("Match", chosen.title)
    jump(tab, played.frame)
  }

  expect_to_see(tab, played)
}

test "the split screen looks the same played up to, stepped back to, or jumped to after another try" {
  set_time_limit(180s)
  tab = tune_in()
  bring_on(tab, 1, pebble(), "Flip it")
  scrub(tab, each(clock.tea - 130, tumble_starts(85) + 70), [60, 85])
  play_a_second(tab)
  played = still_of(tab)

  step_back_to(tab, played)
  expect_to_see(tab, played)

  for option in ["Wedge it", "Flip it"] {
    tab.click("Take it back")
    bring_on(tab, 1, pebble(), option)
    jump(tab, played.frame)
  }

  expect_to_see(tab, played)
}

test "a try that's played again looks just as it did when it was first made" {
  set_time_limit(180s)
  (tab, tick) = (tune_in(), Season.frost.middle(90))
  bring_on(tab, 1, pebble(), "Flip it")
  scrub(tab, tick, [60, 85])
  first = still_of(tab)

  tab.click("Take it back")
  bring_on(tab, 1, pebble(), "Wedge it")
  scrub(tab, tick)
  for control in ["Your doing", "Play it: Pebblé flipped, in Derek's wall", "The numbers"] {
    tab.click(control)
  }

  expect_to_see(tab, first)
}

test "a substitution that's taken back leaves the same moment, and no trace of itself" {
  set_time_limit(180s)

  // The later one is another frame while the flip's tumble is on the reel.
  (tab, tick) = (tune_in(), each(tumble_starts(60) + 130, Season.frost.middle(90)))
  scrub(tab, tick)
  untouched = still_of(tab)

  bring_on(tab, 1, pebble(), "Flip it")
  scrub(tab, tick, [60, 85])
  tab.click("Take it back")
  expect_to_see(tab, untouched)
}

test "an exhibit looks the same wound back to, wound on to, wound to in mid-wind, or jumped to" {
  set_time_limit(180s)
  (tab, exhibit) = (tune_in(), each("The damage", "Who went first?", "Who moved it?", "The choice"))
  tab.click("Result")
  tab.click("Follow the blame: year 60")
  tab.click(exhibit)
  wait(2s)
  wound = still_of(tab)

  jump(tab, 0)
  tab.click(exhibit)
  wait(2s)
  expect_to_see(tab, wound)

  tab.click(if exhibit == "The choice" { "The damage" } else { "The choice" })
  wait(800ms)
  expect tab.value("Timeline") != "{wound.frame}"
  tab.click(exhibit)
  wait(2s)
  expect_to_see(tab, wound)

  tab.click("Result")
  jump(tab, wound.frame)
  expect_to_see(tab, wound)
}

test "an inquiry that's put away leaves what a new visitor would see" {
  set_time_limit(180s)
  tab = tune_in()
  scrub(tab, tumble_starts(60))
  fresh = still_of(tab)

  tab.click("Result")
  tab.click("Follow the blame: year 60")
  tab.click("Who went first?")
  wait(2s)
  tab.press("escape")
  expect_to_see(tab, fresh)
}
