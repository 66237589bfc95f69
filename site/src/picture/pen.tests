import test_tabs { BoundingBox, BrowserTab, css, open_tab }
import ../afternoon/clock
import ../game/fixture { Fixture }
import ../game/rounds { Round }
import ../replay/footage { tumble_ends, tumble_starts, tumble_years }
import ../replay/reel { Reel, rush_starts }
import ../replay/ticks { Season, first_winter }
import ../viewer {
  bring_on, clock_text, named, pebble, pick, real_walls, scrub, stone_selector, wedge_selector,
}
import ../wall/samples { brick, stack_of }
import ../wall/stack { Part }

test "a stroke passes through its contact, and moves forward with its stones" {
  wall = stack_of([brick(0, 21, 100), brick(5, 11, 60)])
  expect stroke(wall, [0, 30], loads.all_loads(wall)[0])
    == "M100 -120Q50 -105 50 -90Q50 -65 100 -50"
}

test "the pen marks every contact, and its weights add up to the wall's" with test_tabs {
  (tab, wall) = (open_tab("/"), Fixture(Round.final.seed).away.century.walls[100])
  scrub(tab, ticks.full_time)
  expect tab.count(css("#screen-1 .pen circle")) == 2 * wall.pieces.size

  labels = tab.texts(css("#screen-1 .pen text"))
  drawn_kg = labels.sum(label => label.cut(' ').0.to_int() else panic("it's a number"))
  rounding = drawn_kg * 1000 - wall.pieces.sum(piece => piece.outline.grams())
  expect rounding.abs() <= 500 * labels.size
}

// The pen's weights on one screen, in kilograms from left to right.
fn weights_on(tab: BrowserTab, side: Int) -> List<Int> {
  tab.texts(css("#screen-{side} .pen text"))
    .map(label => label.strip_suffix(" kg")?.to_int() else panic("it's a weight"))
}

// "Carrying", on the card that's open.
fn carrying(tab: BrowserTab) -> Text { tab.texts(css(".player dd"))[2] }

// The same, on a card that's opened for the purpose and put away again.
fn carried_by(tab: BrowserTab, side: Int, name: Str) -> Text {
  pick(tab, side, named(name))
  reading = carrying(tab)
  tab.press("escape")
  reading
}

// The pen has a dot and a line for each of this wall's contacts, and no others.
fn expect_drawn(tab: BrowserTab, side: Int, wall: Stack) {
  (pen, outs) = ("#screen-{side} .pen", List.filled(wall.pieces.size, 0))
  wanted = loads.all_loads(wall).map(load => {
    (x, y) = contact_point(wall, outs, load)
    "{pen} [d='{stroke(wall, outs, load)}'] + circle[cx='{x}'][cy='{y}']"
  })

  expect tab.count(css(wanted.join(", "))) == wanted.size == tab.count(css("{pen} circle"))
}

test "the final's walls read the same from tools down to the first frame of year 1" with test_tabs {
  set_time_limit(120s)
  (tab, feeds) = (open_tab("/"), real_walls(Fixture(Round.final.seed)))
  for (tick, time) in [
    (clock.tools_down, "6:00 pm"),
    (first_winter - 1, "6:00 pm"),
    (first_winter, "Year 1"),
  ] {
    scrub(tab, tick)
    expect clock_text(tab) == time
    expect carried_by(tab, 1, "Uncle Alf") == "335 kg"
    expect weights_on(tab, 0) == [296, 155, 465, 501, 522, 229, 677, 394, 284]
    expect weights_on(tab, 1) == [558, 297, 442, 550, 373, 713, 406, 200]
    for side, feed in feeds { expect_drawn(tab, side, feed.wall_at(first_winter)) }
  }
}

test "at tea, Derek's wall carries just the 33 stones that he has laid" with test_tabs {
  tab = open_tab("/")
  scrub(tab, clock.tea + 600)
  expect tab.count(css("#screen-1 .in-wall:not(.wedge)")) == 33
  expect weights_on(tab, 1) == [189, 112, 138, 183, 150, 297, 207, 118]
  expect carried_by(tab, 1, "Uncle Alf") == "97 kg"
}

test "with Pebblé wedged, each future has its own weights at tools down" with test_tabs {
  set_time_limit(120s)
  tab = open_tab("/")
  bring_on(tab, 1, pebble(), "Wedge it")
  tab.click("Tools down")
  expect weights_on(tab, 0) == [558, 297, 442, 550, 373, 713, 406, 200]
  expect weights_on(tab, 1) == [558, 297, 443, 565, 375, 698, 406, 200]
  expect carried_by(tab, 0, "Pebblé") == "233 kg" and carried_by(tab, 1, "Pebblé") == "205 kg"
}

test "a frost or a tumble settles the wall afresh, and takes weight off Uncle Alf" with test_tabs {
  (tab, reel) = (open_tab("/"), Reel([60]))
  for (tick, reading) in [
    (reel.ticks[reel.frame_of(first_winter) + 1], "153 kg"),
    (Season.grazing.middle(1), "335 kg"),
    (Season.grazing.middle(61), "77 kg"),
  ] {
    scrub(tab, tick)
    expect carried_by(tab, 1, "Uncle Alf") == reading
  }
}

test "the pen is lifted during play, or if it's switched off" with test_tabs {
  tab = open_tab("/")
  scrub(tab, 5000)
  tab.click("Play")
  expect tab.count(css(".pen")) == 0
  tab.click("Pause")
  expect tab.count(css(".pen")) == 2
  tab.click("Pen")
  expect tab.count(css(".pen")) == 0
}

test "dragging the timeline keeps the picture clear until it's let go" with test_tabs {
  tab = open_tab("/")
  tab.point_at("Timeline", 100.0, 30.0)
  tab.pointer_down()
  tab.point_at("Timeline", 400.0, 30.0)
  expect tab.count(css(".pen")) == 0 and tab.count(css("#screen-0 .in-wall")) > 40
  tab.pointer_up()
  expect tab.count(css(".pen")) == 2
}

test "the pen still draws while a fallen stone's card is open" with test_tabs {
  tab = open_tab("/")
  tab.click("Result")
  pick(tab, 1, pebble())
  expect tab.count(css(".pen")) == 1
}

test "wherever the replay is paused and whoever is picked, the pen reaches the ground"
    with test_tabs {
  set_time_limit(120s)
  (tab, game) = (open_tab("/"), Fixture(Round.final.seed))
  unused = game.heap.stones.find_where(stone => game.away.turn_of(stone.id) is none)
  last = game.away.turns.last()?.move.stone
  if each(none, some(pebble()), last, unused) is some(stone) { pick(tab, 1, stone) }
  for moment in ["Before tea", "Tools down", "Big freeze", "Result"] {
    tab.click(moment)
    expect tab.count(css("#screen-1 .pen text")) > 0
  }
}

// Whether the pen's mask has a hole of just the shape and place in which this stone is drawn.
fn hides_pen(tab: BrowserTab, side: Int, boulder: Str) -> Bool {
  drawn = "#screen-{side} {boulder}"
  mask = tab.attribute(css("#screen-{side} .pen"), "mask")?.strip_prefix("url(")?.strip_suffix(")")
    else return false
  place = tab.attribute(css(drawn), "transform") else panic("it's placed")
  [".face", ".top"].all(surface => {
    shape = tab.attribute(css("{drawn} {surface}"), "d") else panic("it's drawn")
    tab.count(css("{mask} [fill='black'][transform='{place}'] > [d='{shape}']")) > 0
  })
}

test "halfway through the final's tumble, Pebblé hides the pen's lines as he falls" with test_tabs {
  tab = open_tab("/")
  scrub(tab, tumble_starts(60) + 100)
  expect hides_pen(tab, 1, "{stone_selector(pebble())}.in-air")
}

test "on either screen, the pen is hidden by every stone that's in the air or in hand, and no other"
    with test_tabs {
  set_time_limit(120s)
  (tab, game, side) = (open_tab("/"), Fixture(Round.quarter_final.seed), each(0, 1))
  feeds = real_walls(game)
  (feed, years) = (feeds[side], tumble_years(feeds))
  (turn, year) = (feed.future.turns[50], feed.future.century.tumbles[0].year)
  carrying = (turn.starts + turn.after_jobs(1)) / 2
  reel = Reel(years)
  tab.type("Match", Round.quarter_final.title)
  for (tick, is_any_moving) in [
    (reel.ticks[reel.frame_of(carrying)], true),
    (tumble_starts(year) + 1, true),
    (tumble_starts(year) + 130, true),
    (tumble_ends(year), false),
  ] {
    scrub(tab, tick, years)
    moving = feed.scene_at(tick).solids.filter(solid => solid.whereabouts is :air | :hands)
    expect moving.is_empty() != is_any_moving
    for solid in moving {
      Part { stone, is_wedge } = solid.part
      expect hides_pen(
        tab,
        side,
        if is_wedge { wedge_selector(stone) } else { stone_selector(stone) },
      )
    }

    expect tab.count(css("#screen-{side} mask [fill='black']")) == moving.size
  }
}

// No weight on this screen is written over by another, or by the name of a picked stone.
fn expect_weights_clear(tab: BrowserTab, side: Int) {
  weights = tab.bounding_boxes(css("#screen-{side} .pen text"))
  name = css("#screen-{side} .ring text")
  names: List<BoundingBox> = if tab.count(name) == 0 { [] } else { tab.bounding_boxes(name) }
  for i, weight in weights {
    expect not (weights[..i].list() + names).any(other => other.overlaps(weight))
  }
}

test "Alan Shearzone's name is clear of his weight" with test_tabs {
  set_time_limit(120s)
  tab = open_tab("/")
  tab.click("Tools down")
  pick(tab, 1, named("Alan Shearzone"))
  expect carrying(tab) == "496 kg"
  for width in [1280, 390] {
    tab.resize(width, 800)
    expect tab.texts(css(".ring text")) == ["Alan Shearzone"]
    expect tab.texts(css(".pen text")) == ["550 kg"]
    expect_weights_clear(tab, 1)
  }
}

test "the weights at the right end of the Quarter-Final's walls are all there, and apart"
    with test_tabs {
  set_time_limit(120s)
  tab = open_tab("/")
  tab.type("Match", "The Quarter-Final")
  tab.click("Tools down")
  for width in [1280, 390] {
    tab.resize(width, 800)
    expect weights_on(tab, 0)[10..] == [154, 86, 176]
    expect weights_on(tab, 1)[0] == 420 and weights_on(tab, 1)[9..] == [170, 95, 174]
    for side in 0..2 { expect_weights_clear(tab, side) }
  }
}

// Each weight has a line of its own, which runs to its middle and crosses no other weight.
fn expect_leaders_clear(tab: BrowserTab, side: Int) {
  weights = tab.bounding_boxes(css("#screen-{side} .pen text"))
  leaders = tab.bounding_boxes(css("#screen-{side} .leader"))
  expect leaders.size == weights.size
  for i, leader in leaders {
    expect leader.x - 1.0 <= weights[i].x + weights[i].width / 2.0 <= leader.x + leader.width + 1.0
    for j, weight in weights { expect i == j or not leader.overlaps(weight) }
  }
}

test "in any match, no weight is written over, whether the stone that's picked is laid, fallen or spare"
    with test_tabs {
  set_time_limit(120s)
  (tab, round) = (open_tab("/"), each(Round.all))
  tab.resize(if Int(round) % 2 == 0 { 1280 } else { 390 }, 800)
  tab.type("Match", round.title)
  for moment in ["Before tea", "Tools down", "Big freeze", "Result"] {
    tab.click(moment)
    for side in 0..2 {
      expect_weights_clear(tab, side)
      expect_leaders_clear(tab, side)
    }
  }

  // A name is most at risk near the foot of the wall, so this tries stones at every height there.
  feeds = real_walls(Fixture(round.seed))
  side = feeds.find_where(feed => not feed.future.century.tumbles.is_empty()) else panic("one fell")
  for (moment, tick) in [("Before tea", rush_starts), ("Result", ticks.full_time)] {
    tab.click(moment)
    var by_height = Map<Int, Int>()
    for solid in feeds[side].scene_at(tick).solids {
      y = screen_y(solid.outline.lowest(), solid.out)
      if not solid.part.is_wedge and y.abs() < 300 { by_height[y.floor_div(50)] = solid.part.stone }
    }

    for _, stone in by_height {
      tab.fire_event(css("#screen-{side} {stone_selector(stone)}"), "click")
      expect tab.texts(css(".ring text")) == [feeds[side].name_of(stone)]
      expect_weights_clear(tab, side)
    }
  }
}

test "a weight that gives way is still joined to its own stone" with test_tabs {
  tab = open_tab("/")
  wall = real_walls(Fixture(Round.quarter_final.seed))[1].wall_at(clock.tools_down)
  tab.type("Match", "The Quarter-Final")
  tab.click("Tools down")
  var moved = 0
  for (x, grams) in footings(wall, loads.all_loads(wall)) {
    label = css("#screen-1 .pen text", text: "{kilograms(grams)} kg")
    place = tab.attribute(label, "x")?.to_int() else panic("it's placed")
    expect tab.attribute(css("#screen-1 .elbow[d^='M{x} ']"), "d") == "M{x} 5L{place} 25"
    if place != x { moved += 1 }
  }

  expect moved > 0
}
