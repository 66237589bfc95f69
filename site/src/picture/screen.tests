import test_tabs { BrowserTab, css, open_tab }
import ../game/fixture { Fixture, Waller }
import ../game/rounds { Round }
import ../game/substitution { Substitution, changes_for, refusal }
import ../viewer { bring_on, named, pick, scrub, stone_selector }
import ./boxes { is_inside }
import ./paths
import ../afternoon/moves

with test_tabs

test "stones are drawn where the frost has them, and as far out as they've crept" {
  (tab, century) = (open_tab("/"), Fixture(Round.final.seed).away.century)
  scrub(tab, Season.frost.middle(40))
  frozen = stack.restack(century.walls[39].pieces, century.weather[39].frost.ground(100))
  for index in 0..frozen.pieces.size by 9 {
    piece = frozen.pieces[index]
    if piece.part.is_wedge { continue }

    drawn = "#screen-1 {stone_selector(piece.part.stone)}"
    (before, after) = (century.tallies[39][piece.part.stone], century.tallies[40][piece.part.stone])
    out = ((before.by_frost + after.by_frost) / 2 + before.by_sheep) / 1000
    expect tab.attribute(css("{drawn} .face"), "d") == paths.face(piece.outline)
    expect tab.attribute(css(drawn), "transform") == "translate(0 {out / 3})"
  }
}

fn expect_ring_in_view(tab: BrowserTab) {
  expect is_inside(tab.bounding_box(css(".ring path")), tab.bounding_box(css(".screen")))
}

test "on a tablet, a stone at the end of the wall can be seen beside its card" {
  set_time_limit(120s)
  tab = open_tab("/")
  tab.resize(700, 900)
  tab.click("Big freeze")
  pick(tab, 1, named("Old Nobby"))
  expect_ring_in_view(tab)
}

test "in a window of any width, the stone at each corner of the wall is in view when it's picked" {
  set_time_limit(120s)
  (tab, game) = (open_tab("/"), Fixture(Round.final.seed))
  tab.click("Big freeze")
  tab.click("Team sheet")
  for course in [0, moves.courses] {
    row = game.away.turns.filter(turn => turn.course == course)
    for turn in [row[0], row[row.size - 1]] {
      name = game.heap.stones[turn.move.stone].name
      tab.type("Find a stone", name)
      tab.click("{name}, Derek")
      for width in [360, 650, 860, 1000, 1280] {
        tab.resize(width, 900)
        expect_ring_in_view(tab)
      }
    }
  }
}

fn expect_buttons_clear_of_pictures(tab: BrowserTab, count: Int) {
  buttons = tab.bounding_boxes(css(".inquiries button"))
  expect buttons.size == count and not tab.overflows_horizontally(css("html"))
  for picture in tab.bounding_boxes(css(".screen")) {
    for button in buttons {
      expect button.y >= picture.y + picture.height or button.y + button.height <= picture.y
    }
  }
}

test "on a phone, the Derby's three blame buttons cover no stone, and don't move the timeline" {
  set_time_limit(120s)
  tab = open_tab("/")
  tab.resize(390, 1800)
  tab.type("Match", "The Dales Derby")
  timeline = tab.bounding_box(css(".timeline"))
  tab.click("Result")
  expect_buttons_clear_of_pictures(tab, 3)
  expect tab.bounding_box(css(".timeline")) == timeline
  tab.click("Follow the blame: year 86")
  expect tab.is_visible("The inquiry")
}

test "during a substitution, even five blame buttons cover no mark, on a phone or a desktop" {
  set_time_limit(120s)
  tab = open_tab("/")
  tab.type("Match", "The Dales Derby")
  bring_on(tab, 1, named("Grumpy Keith", :derby), "Flip it")
  tab.click("Result")
  for width in [390, 1280] {
    tab.resize(width, 900)
    expect_buttons_clear_of_pictures(tab, 3 + 5)
  }
}

// The caption is whole and inside the picture, and so is the button, with neither over the other.
fn expect_caption_clear_of_button(tab: BrowserTab) {
  (caption, picture) = (css("#screen-1 .caption"), tab.bounding_box(css("#screen-1 .screen")))
  (words, button) = (tab.bounding_box(caption), tab.bounding_box("Take it back"))
  expect not words.overlaps(button) and not tab.overflows_horizontally(caption)
  expect not tab.overflows_horizontally("Take it back")
  expect is_inside(words, picture) and is_inside(button, picture)
}

test "with Gordon Shingle on for Eric Cantilever, a tap anywhere along the button takes it back" {
  set_time_limit(180s)
  (tab, width) = (open_tab("/"), each(320, 360, 390, 700))
  tab.resize(width, 900)
  tab.set_frame_rate(4)
  tab.type("Match", "The Semi-Final")
  for part in [0.04, 0.5, 0.96] {
    bring_on(tab, 0, named("Eric Cantilever", :semi_final), "Swap for Gordon Shingle")
    expect tab.texts(css("#screen-1 .caption")) == ["Gordon Shingle on for Eric Cantilever"]
    expect_caption_clear_of_button(tab)

    button = tab.bounding_box("Take it back")
    tab.finger_down("Take it back", button.width * part, button.height / 2.0)
    tab.finger_up()
    expect tab.texts(css(".caption")) == ["Morag Tweedie", "Derek Haigh"]
  }
}

test "at any width from 320 up, even a match's longest caption is whole, and clear of the button" {
  set_time_limit(120s)
  (tab, round) = (open_tab("/"), each(Round.all))
  game = Fixture(round.seed)
  offers = Waller.all.flat_map(waller => game.future_of(waller).turns.flat_map(turn => {
    stone = turn.move.stone
    changes_for(game.heap, stone).map(change => Substitution { waller, stone, change })
  }))

  by_length = offers.sorted_by(offer => -offer.summary(game.heap).char_count())
  longest =
    by_length.first_where(offer => refusal(game, offer) is none) else panic("some are allowed")
  :swap(spare) = longest.change else panic("two names are longer than one")
  tab.set_frame_rate(4)
  tab.type("Match", round.title)
  bring_on(tab, Int(longest.waller), longest.stone, "Swap for {game.heap.stones[spare].name}")
  expect tab.texts(css("#screen-1 .caption")) == [longest.summary(game.heap)]

  // The pictures are at their narrowest at 320, and again at 641, where they go side by side.
  for width in [320, 412, 641, 861, 1280] {
    tab.resize(width, 900)
    expect_caption_clear_of_button(tab)
  }
}
