import test_tabs { BrowserTab, css, open_tab }
import ../game/rounds { Round }
import ../replay/footage { tumble_ends, tumble_starts }
import ../replay/ticks { Season, full_time }
import ../viewer { bring_on, pebble, scrub }
import ../winters/weather { forecast }
import ./boxes { is_between_sides }

with test_tabs

// How a ewe is drawn. `facing` is 1 for the right, and -1 for the left.
data Drawn { x: Int, y: Int, facing: Int, skew: Int }

fn ewe_at(side: Int, index: Int) -> Text { "#screen-{side} :nth-child({index + 1} of .ewe)" }

fn ewes_on(tab: BrowserTab, side: Int) -> List<Drawn> {
  List.filled_by(tab.count(css("#screen-{side} .ewe")), index => {
    transform = tab.attribute(css(ewe_at(side, index)), "transform") else panic("she has one")
    words = transform.replace("(", " ").replace(")", " ").words().list()
    [x, y, facing, _, skew] = words.filter_map(word => word.to_int()) else panic("it has five")
    Drawn { x, y, facing, skew }
  })
}

fn legs_on(tab: BrowserTab, side: Int) -> List<Text?> {
  [0, 1].map(index => tab.attribute(css("{ewe_at(side, index)} .legs"), "d"))
}

fn bleats_on(tab: BrowserTab, side: Int) -> List<Text> { tab.texts(css("#screen-{side} .bleat")) }

// The two ewes, facing each other at the places that the forecast gives them for a year.
fn grazing(round: Round, year: Int) -> List<Drawn> {
  flock = forecast(round.seed)[year - 1].ewes
  [
    Drawn { x: flock[0].column * 10, y: 186, facing: 1, skew: 0 },
    Drawn { x: flock[1].column * 10, y: 186, facing: -1, skew: 0 },
  ]
}

fn expect_bolt(tab: BrowserTab, round: Round, side: Int, year: Int, slowed: [Int]) {
  scrub(tab, tumble_starts(year), slowed)
  calm = ewes_on(tab, side)
  expect calm == grazing(round, year) and bleats_on(tab, side).is_empty()

  for frames in [1, 20] {
    scrub(tab, tumble_starts(year) + frames, slowed)
    running = ewes_on(tab, side)
    expect running.map(ewe => ewe.facing) == [-1, 1] and bleats_on(tab, side) == ["Baa!", "Baa!"]
    expect running[0].x < calm[0].x and running[1].x > calm[1].x

    legs = legs_on(tab, side)
    scrub(tab, tumble_starts(year) + frames + 1, slowed)
    for index, moved in legs_on(tab, side) { expect moved != legs[index] }
  }

  scrub(tab, Season.grazing.starts(year + 1), slowed)
  expect ewes_on(tab, side) == grazing(round, year + 1)
}

fn expect_lean(tab: BrowserTab, round: Round, side: Int, year: Int, index: Int, kg: Int) {
  expect forecast(round.seed)[year - 1].ewes[index].lean_kg == kg
  expect ewes_on(tab, side)[index] == Drawn { ..grazing(round, year)[index], y: 87, skew: 12 }
  expect tab.count(css("{ewe_at(side, index)}.leaning")) == 1
}

test "in the final, Derek's ewes bolt, and are gone from John's toll to the end of the year" {
  set_time_limit(120s)
  tab = open_tab("/")
  expect_bolt(tab, :final, 1, 60, [60])
  for tick in [tumble_ends(60), Season.spring.ends(60) - 1] {
    scrub(tab, tick)
    expect tab.has_text(css(".commentary"), "Derek's wall has lost 19 stones!")
    expect ewes_on(tab, 1).is_empty() and ewes_on(tab, 0) == grazing(:final, 60)
    expect tab.count(css(".bleat")) == 0
  }
}

test "twenty frames in, each word is in the picture, over a head, and the right way round" {
  set_time_limit(120s)
  tab = open_tab("/")
  scrub(tab, tumble_starts(60) + 20)
  (picture, heads) =
    (tab.bounding_box(css("#screen-1 .picture")), tab.bounding_boxes(css("#screen-1 .ewe .head")))
  words = tab.bounding_boxes(css("#screen-1 .bleat"))
  expect words.size == 2
  for index, word in words {
    head = heads[index]
    expect is_between_sides(word, picture)
    expect word.x < head.x + head.width / 2.0 < word.x + word.width
    expect head.y - word.height < word.y + word.height <= head.y
  }

  // Only a transform, of its own or of a group that it's in, could mirror it.
  expect tab.count(css("#screen-1 .picture > .bleat:not([transform])")) == 2
}

test "a click on a word picks the stone behind it" {
  set_time_limit(120s)
  tab = open_tab("/")
  scrub(tab, tumble_starts(60) + 20)
  (screen, word) = (css("#screen-1"), css("#screen-1 :nth-child(1 of .bleat)"))
  (frame, box) = (tab.bounding_box(screen), tab.bounding_box(word))
  tab.point_at(screen, box.x + box.width / 2.0 - frame.x, box.y + box.height / 2.0 - frame.y)
  tab.pointer_down()
  tab.pointer_up()
  expect tab.count(css("#screen-1 .ring")) == 1
}

test "they walk back in through the frost of year 61, and then keep up with Morag's, who never left" {
  set_time_limit(120s)
  tab = open_tab("/")
  scrub(tab, Season.frost.starts(61))
  var before = ewes_on(tab, 1)
  expect before[0].x < -400 and before[1].x > 4400
  for _ in 0..6 {
    tab.click("Step forward")
    now = ewes_on(tab, 1)
    expect now[0].x > before[0].x and now[1].x < before[1].x and bleats_on(tab, 1).is_empty()
    before = now
  }

  expect before == grazing(:final, 61)
  for tick in [Season.grazing.middle(61), Season.frost.middle(62), full_time] {
    scrub(tab, tick)
    expect ewes_on(tab, 1) == ewes_on(tab, 0) and legs_on(tab, 1) == legs_on(tab, 0)
  }
}

test "in the Quarter-Final, both bolt from a fall at Barbara's end, and Ewenice is soon leaning" {
  set_time_limit(120s)
  (tab, slowed) = (open_tab("/"), [51, 65, 92])
  tab.type("Match", "The Quarter-Final")
  expect_bolt(tab, :quarter_final, 0, 51, slowed)
  scrub(tab, Season.grazing.middle(52), slowed)
  expect_lean(tab, :quarter_final, 0, 52, 1, 22)
}

test "in the Derby, they have three frights, and Barbara still leans between them" {
  set_time_limit(120s)
  (tab, slowed) = (open_tab("/"), [74, 83, 86])
  tab.type("Match", "The Dales Derby")
  for year in slowed { expect_bolt(tab, :derby, 1, year, slowed) }
  for (year, kg) in [(84, 20), (86, 49)] {
    scrub(tab, Season.grazing.middle(year), slowed)
    expect_lean(tab, :derby, 1, year, 0, kg)
  }
}

// With Pebblé flipped, the wall as built tumbles in year 60, and the viewer's in year 85.
test "both futures show the same sheep, whichever of them tumbles" {
  set_time_limit(120s)
  (tab, slowed) = (open_tab("/"), [60, 85])
  bring_on(tab, 1, pebble(), "Flip it")
  for (calm_side, year) in [(1, 60), (0, 85)] {
    expect_bolt(tab, :final, calm_side, year, slowed)
    for tick in [tumble_starts(year) + 20, tumble_ends(year), Season.frost.middle(year + 1)] {
      scrub(tab, tick, slowed)
      expect ewes_on(tab, 0) == ewes_on(tab, 1) and bleats_on(tab, 0) == bleats_on(tab, 1)
    }
  }
}
