import test_tabs { BrowserTab, css, open_tab, wait }
import ../game/fixture { Fixture }
import ../game/rounds { Round }
import ../viewer { clock_text, named, parts_selector, pebble, pick, stone_selector }

with test_tabs

fn open_pebbles_card() -> BrowserTab {
  tab = open_tab("/")
  tab.click("Tools down")
  pick(tab, 1, pebble())
  tab
}

test "a wedge under the culprit saves the wall, and both futures are shown" {
  set_time_limit(120s)
  tab = open_pebbles_card()
  tab.click("Wedge it")
  expect tab.texts(css(".caption")) == ["As Derek built it", "Pebblé wedged"]
  expect clock_text(tab) == "2:57 pm"
  tab.click("Result")
  expect tab.texts(css(".score")) == ["78%", "100%"]
  expect [0, 1].map(side => tab.count(css("#screen-{side} .in-grass:not(.wedge)"))) == [19, 0]
}

test "a flip only puts the tumble off, and that one can be followed too" {
  set_time_limit(120s)
  tab = open_pebbles_card()
  tab.click("Flip it")
  tab.click("Result")
  tab.click("Follow the blame: year 85")
  expect tab.has_text(css(".finding"), "That's 6 stones")
}

test "a swap takes one stone out of the wall and puts the substitute in" {
  set_time_limit(120s)
  (tab, heap) = (open_pebbles_card(), Fixture(Round.final.seed).heap)
  spare = heap.stones[substitution.understudies(heap, pebble())[1]]
  tab.click("Swap for {spare.name}")
  tab.click("Tools down")
  for (stone, counts) in [(pebble(), [1, 0]), (spare.id, [0, 1])] {
    expect [0, 1].map(side => tab.count(css("#screen-{side} {parts_selector(stone)}"))) == counts
  }
}

test "there's no second substitution until the first is taken back" {
  set_time_limit(120s)
  tab = open_pebbles_card()
  tab.click("Flip it")
  tab.click("Year 85 tumble")
  tab.click("Pause")
  pick(tab, 0, pebble())
  expect tab.count(css(".option")) == 0 and tab.has_text(css(".bench"), "Pebblé flipped")

  tab.click("Take it back")
  expect tab.texts(css(".caption")) == ["Morag Tweedie", "Derek Haigh"]
  expect clock_text(tab) == "Year 85"
  pick(tab, 1, pebble())
  expect tab.count(css(".option")) == 5
}

test "a stone that has a wedge can't be given another" {
  (tab, turns) = (open_tab("/"), Fixture(Round.final.seed).home.turns)
  pick(
    tab,
    0,
    turns.first_where(turn => turn.move.is_wedged)?.move.stone else panic("some are wedged"),
  )
  expect tab.has_text(css(".option:disabled", showing: "Wedge it"), "It has a wedge already.")
}

test "a flip that the wall wouldn't sit on can't be made" {
  tab = open_tab("/")
  pick(tab, 1, named("Alan Shearzone"))
  expect tab.has_text(
    css(".option:disabled", showing: "Flip it"),
    "The wall wouldn't sit together afterwards.",
  )
}

test "a wedge is refused for Old Wilf because it would be lost in his 156 mm of daylight" {
  tab = open_tab("/")
  tab.type("Match", "The Quarter-Final")
  tab.click("Tools down")
  pick(tab, 0, named("Old Wilf", :quarter_final))
  expect tab.texts(css("#desk dd"))[3] == "156 mm"
  expect tab.has_text(
    css(".option:disabled", showing: "Wedge it"),
    "A wedge would be lost in the gap.",
  )
}

// Which of the two pictures are wholly in a window of this height.
fn pictures_in_sight(tab: BrowserTab, height: Int) -> List<Bool> {
  tab.bounding_boxes(css(".screen")).map(box => 0.0 <= box.y and box.y + box.height <= F64(height))
}

fn follow_the_blame_to_pebble(width: Int, height: Int) -> BrowserTab {
  tab = open_tab("/")
  tab.resize(width, height)
  tab.set_frame_rate(4)
  for control in ["Result", "Follow the blame: year 60", "The choice", "Deal with Pebblé"] {
    tab.click(control)
  }

  tab
}

test "on a short phone, both pictures are in sight as Pebblé is flipped" {
  set_time_limit(120s)
  (width, height) = each((390, 664), (360, 640))
  tab = follow_the_blame_to_pebble(width, height)
  tab.tap("Flip it")
  for _ in 0..2 {
    expect tab.is_visible("Pause") and pictures_in_sight(tab, height) == [true, true]
    wait(1s)
  }
}

test "on a desktop, flipping Pebblé doesn't scroll the page" {
  set_time_limit(120s)
  tab = follow_the_blame_to_pebble(1280, 800)
  tab.click("Flip it")
  wait(1s)
  expect tab.bounding_box(css("main")).y == 0.0 and pictures_in_sight(tab, 800) == [true, true]
}

test "in any window, from any scroll, a clip starts in sight, and the page moves only if it must" {
  set_time_limit(120s)
  (width, height) = each((320, 480), (390, 664), (390, 1000), (844, 390), (1280, 800))
  tab = open_tab("/")
  tab.resize(width, height)
  tab.set_frame_rate(4)
  for (side, scroll) in [(1, 0.0), (0, 30.0), (1, 30.0), (0, 300.0), (1, 700.0)] {
    // These events don't scroll to their targets, as a click would.
    tab.fire_event(css("#screen-{side} {stone_selector(pebble())}"), "click")
    tab.scroll_by(css("h1"), 0.0, scroll)
    before = tab.bounding_box(css("main")).y
    tab.fire_event(css(".option:enabled", showing: "Flip it"), "click")
    moved = tab.bounding_box(css("main")).y - before

    [original, yours] = tab.bounding_boxes(css(".screen")) else panic("there are two")
    bottom = yours.y + yours.height
    top = if bottom - original.y <= F64(height) { original.y } else { yours.y }
    expect 0.0 <= top and bottom <= F64(height)
    if 0.0 <= top - moved and bottom - moved <= F64(height) { expect moved == 0.0 }
    tab.click("Take it back")
    tab.click("Tools down")
  }
}
