import test_tabs { BrowserTab, css, open_tab, wait }
import ../game/fixture { Fixture }
import ../game/rounds { Round }
import ../replay/footage { tumble_starts }
import ../replay/ticks { Season, first_winter }
import ../viewer { bring_on, clock_text, named, pebble, pick, scrub }
import ../wall/loads { all_loads }

with test_tabs

test "a stone's card has its own figures, for the moment on the screen" {
  (tab, century) = (open_tab("/"), Fixture(Round.final.seed).away.century)
  index = century.walls[40].index_of(pebble()) else panic("he's standing")
  (piece, tally) = (century.walls[40].pieces[index], century.tallies[40][pebble()])
  on_top = all_loads(century.walls[40].value)
    .filter(load => load.contact.on == index)
    .sum(load => load.grams)

  scrub(tab, Season.spring.middle(40))
  pick(tab, 1, pebble())
  expect tab.texts(css("#desk h3")).first() == "Pebblé"
  expect tab.has_text(css(".story"), "Laid at 2:59 pm, in the rush for tea.")
  expect tab.texts(css("#desk dd")) == [
    "{(piece.outline.grams() + 500) / 1000} kg",
    "{piece.outline.width()}0 mm",
    "{(on_top + 500) / 1000} kg",
    "{piece.daylight.left + piece.daylight.right} mm",
    "{(tally.by_frost + tally.by_sheep) / 1000} mm",
    "{(tally.caused / 1000).with_commas()} mm",
  ]

  // The pen follows just this stone's load to the ground.
  labels = tab.texts(css(".pen text"))
  drawn_kg = labels.sum(label => label.cut(' ').0.to_int() else panic("it's a number"))
  expect (drawn_kg * 1000 - on_top - piece.outline.grams()).abs() <= 500 * labels.size
}

test "a card follows its stone from the heap to the grass" {
  tab = open_tab("/")
  pick(tab, 1, pebble())
  expect tab.texts(css(".standing")) == ["Derek · Not in the wall"]
  tab.click("Tools down")
  expect tab.texts(css(".standing")) == ["Derek · Course 4"]
  tab.click("Result")
  expect tab.texts(css(".standing")) == ["Derek · Fell in year 60"]
  expect tab.texts(css("#desk dd"))[2..4] == ["–", "–"]

  tab.set_frame_rate(5)
  tab.click("Watch it being laid")
  wait(10s)
  expect clock_text(tab) == "3:00 pm" and tab.texts(css(".standing")) == ["Derek · Course 4"]
}

test "a card is put away by Escape, or by changing the match" {
  tab = open_tab("/")
  pick(tab, 1, pebble())
  expect tab.count(css(".screen")) == 1
  if each(true, false) { tab.press("escape") } else { tab.type("Match", "The Semi-Final") }
  expect tab.count(css(".screen")) == 2 and tab.count(css("#desk")) == 0
}

fn is_a_rating(words: Str) -> Bool {
  expect words == "Not rated" or words.cut(' ').0.to_float() is not none
  words != "Not rated"
}

test "a card has a rating just if its stone was laid in that wall, and only once the winters begin" {
  set_time_limit(120s)
  (name, wall, is_laid) = each(
    ("Pebblé", "As built", true),
    ("Pebblé", "Your sub", false),
    ("Lucky Ron", "As built", false),
    ("Lucky Ron", "Your sub", true),
  )
  tab = open_tab("/")
  pick(tab, 1, pebble())
  tab.click("Swap for Lucky Ron")
  tab.click("Team sheet")
  tab.type("Find a stone", name)
  tab.click("{name}, {wall}")
  for tick in [0, first_winter - 1, first_winter] {
    scrub(tab, tick)
    expect is_a_rating(tab.texts(css(".rating"))[0]) == (is_laid and tick == first_winter)
  }

  tab.click("Result")
  expect is_a_rating(tab.texts(css(".rating"))[0]) == is_laid
}

fn other_future(tab: BrowserTab) -> List<Text> { tab.texts(css(".other b, .other dd")) }

test "a substitute's card is compared with the stone that it replaced, and the other way round" {
  set_time_limit(120s)
  tab = open_tab("/")
  bring_on(tab, 1, pebble(), "Swap for Gentle Des")
  tab.click("Result")
  pick(tab, 1, named("Gentle Des"))
  expect tab.texts(css(".standing, .rating b")) == ["2.1", "Your sub · Fell in year 91"]
  des = tab.texts(css(".player dd"))[4..].list()
  beside_des = other_future(tab)
  expect des[1] == "1,077 mm"

  tab.press("escape")
  pick(tab, 0, pebble())
  crept = tab.texts(css(".player dd"))[4]
  expect beside_des == ["As built · Pebblé · Fell in year 60", "1.9", crept, "1,249 mm"]
  expect other_future(tab) == ["Your sub · Gentle Des · Fell in year 91", "2.1", des[0], des[1]]
}

test "the comparison follows the clock, and doesn't name a stone that's the same" {
  set_time_limit(120s)
  (tab, century) = (open_tab("/"), Fixture(Round.final.seed).away.century)
  bring_on(tab, 1, pebble(), "Wedge it")
  scrub(tab, 0)
  pick(tab, 1, pebble())
  expect other_future(tab) == ["As built · Not in the wall", "Not rated", "0 mm", "0 mm"]

  scrub(tab, tumble_starts(40))
  tally = century.tallies[40][pebble()]
  expect other_future(tab)[0] == "As built · Course 4"
  expect other_future(tab)[2..] == ["{tally.moved() / 1000} mm", "{tally.caused / 1000} mm"]
  scrub(tab, tumble_starts(60) + 1)
  expect other_future(tab)[0] == "As built · Fell in year 60"
  expect tab.texts(css(".standing")) == ["Your sub · Course 4"]
}

test "there's no comparison without a substitution, or for a stone that its own future never lays" {
  set_time_limit(120s)
  tab = open_tab("/")
  pick(tab, 1, pebble())
  expect other_future(tab).is_empty()
  tab.click("Swap for Lucky Ron")
  tab.click("Team sheet")
  for (name, wall, is_laid) in [
    ("Pebblé", "As built", true),
    ("Pebblé", "Your sub", false),
    ("Lucky Ron", "As built", false),
    ("Lucky Ron", "Your sub", true),
  ] {
    tab.type("Find a stone", name)
    tab.click("{name}, {wall}")
    expect other_future(tab).is_empty() != is_laid
  }
}
