import test_tabs { BrowserTab, css, open_tab }
import ../game/fixture { Fixture }
import ../game/rounds { Round }
import ../viewer { bring_on, pebble }

with test_tabs

fn row_of(tab: BrowserTab, name: Str, wall: Str) -> List<Text> {
  tab.texts(css("#team-sheet tr:has([aria-label='{name}, {wall}']) td")).filter(cell => cell != "")
}

test "the team sheet begins with the stone that did the most harm" {
  (tab, century) = (open_tab("/"), Fixture(Round.final.seed).away.century)
  caused = century.tallies[100][pebble()].caused / 1000
  tab.click("Team sheet")
  expect tab.texts(css("#team-sheet tbody td")).filter(cell => cell != "")[..5]
    == ["Pebblé", "Derek", "Course 4", caused.with_commas(), "1.9"]
  tab.click("Pebblé, Derek")
  expect tab.texts(css(".standing")) == ["Derek · Not in the wall"]
}

test "Captain Clive, whom only Derek lays, has no figures for Morag, and no substitution" {
  set_time_limit(120s)
  tab = open_tab("/")
  tab.click("Result")
  tab.click("Team sheet")
  tab.type("Find a stone", "Captain Clive")
  expect row_of(tab, "Captain Clive", "Morag")[2..] == ["Unused", "0", "Not rated"]
  expect row_of(tab, "Captain Clive", "Derek")[2..] == ["Course 5", "62", "8.2"]

  tab.click("Captain Clive, Morag")
  expect tab.texts(css(".story")) == ["Hasn't had a look-in."] and tab.count(css(".option")) == 0
  expect tab.texts(css(".bench p")) == ["Morag never lays this stone. Pick one that's in the wall."]
}

test "a substitute is unused as built, and has a place, figures and a story in the viewer's future" {
  set_time_limit(120s)
  tab = open_tab("/")
  bring_on(tab, 1, pebble(), "Swap for Lucky Ron")
  tab.click("Result")
  tab.click("Team sheet")
  tab.type("Find a stone", "Lucky Ron")
  expect row_of(tab, "Lucky Ron", "As built")[2] == "Unused"
  expect row_of(tab, "Lucky Ron", "Your sub")[2..] == ["Course 4", "575", "3.4"]

  tab.click("Lucky Ron, Your sub")
  expect tab.texts(css(".story"))
    == ["Came off the bench at 2:59 pm, in the rush for tea. Watch it being laid"]
}

test "after a swap, the team sheet rates each of the two stones just in the wall that it was laid in" {
  set_time_limit(120s)
  tab = open_tab("/")
  bring_on(tab, 1, pebble(), "Swap for Lucky Ron")
  tab.click("Team sheet")
  for (name, original, yours) in [
    ("Pebblé", "1.9", "Not rated"), ("Lucky Ron", "Not rated", "3.4"),
  ] {
    tab.type("Find a stone", name)
    expect row_of(tab, name, "As built")[4] == original
    expect row_of(tab, name, "Your sub")[4] == yours
  }
}
