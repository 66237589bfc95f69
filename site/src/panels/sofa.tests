import test_tabs { BrowserTab, becomes_true, css, open_tab }
import ../game/fixture { Fixture }
import ../game/rounds { Round }
import ../replay/footage { tumble_ends, tumble_starts }
import ../viewer { named, pebble, pick, scrub }

with test_tabs

fn call(tab: BrowserTab) -> Text { tab.texts(css(".commentary p"))[0] }

test "the commentary calls the belly, the tumble and the result" {
  set_time_limit(120s)
  (tab, century) = (open_tab("/"), Fixture(Round.final.seed).away.century)
  expect call(tab).contains("heaps of {tab.count(css("#screen-0 .boulder"))} stones")

  year = century.tallies.find_where(tallies => tallies[pebble()].moved() >= 110_000)
    else panic("it bellies")
  scrub(tab, Season.spring.middle(year))
  expect call(tab)
    == "Derek's wall has a belly on it now, of {century.tallies[year][pebble()].moved() / 1000} mm."

  scrub(tab, tumble_ends(60))
  expect call(tab).ends_with("wall over! Derek's wall has lost 19 stones!")
  tab.click("Result")
  expect call(tab) == "It's all over! Morag's wall wins, by 0 stone-years lost to 779."
}

test "as the final's tumble starts, John calls the wall going, and no stone is on the pitch yet" {
  tab = open_tab("/")
  scrub(tab, tumble_starts(60) + 1)
  expect tab.count(css(".in-grass")) == 0
  expect not call(tab).contains("on the pitch") and not call(tab).contains("19")
  expect call(tab).contains("Derek's wall is going!")
}

test "a tumble in the last spring gets its call and its toll, and then comes the result" {
  set_time_limit(120s)
  tab = open_tab("/")
  pick(tab, 0, pebble())
  tab.click("Swap for Gentle Des")
  scrub(tab, tumble_starts(100) + 1, [100])
  expect call(tab) == "Hang on, something's moved! Your wall is going!"
  scrub(tab, tumble_ends(100), [100])
  expect call(tab).ends_with("wall over! Your wall has lost 20 stones!")
  tab.click("Result")
  expect call(tab)
    == "It's all over! Morag's wall wins, by 0 stone-years lost to 20."
      + " With your wall, Morag would still have beaten Derek, by 20 stone-years lost to 779. The real result stands."
  expect tab.has_text(css(".commentary"), "You've made it worse.")
  expect [0, 1].map(side => tab.texts(css("#statistics .side-{side} b"))[6]) == ["0", "20"]
}

test "a substitution is announced, and judged at full time" {
  set_time_limit(120s)
  tab = open_tab("/")
  pick(tab, 1, pebble())
  tab.click("Flip it")
  expect call(tab).ends_with("Pebblé flipped.")
  tab.click("Result")
  expect call(tab)
    == "It's all over! Your wall wins, by 96 stone-years lost to 779."
      + " With your wall, Derek would still have lost to Morag, by 96 stone-years lost to 0. The real result stands."
  expect tab.has_text(css(".commentary"), "there's still stone on the grass")
}

test "a substitution that makes things worse, or no better, is told so" {
  set_time_limit(120s)
  tab = open_tab("/")
  (name, verdict) =
    each(("Dusty Keith", "You've made it worse."), ("Tuff Summerbee", "it's a draw."))
  pick(tab, 0, named(name))
  tab.click("Flip it")
  tab.click("Result")
  expect tab.has_text(css(".commentary"), verdict)
}

test "the pet theories wait for the winters" {
  tab = open_tab("/")
  expect tab.count(css(".evidence b")) == 0
  tab.click("Result")
  expect tab.is_visible("Pet theories, after 100 winters") and tab.count(css(".evidence b")) == 3
}

test "the substitution is still the talking point when its clip ends" {
  set_time_limit(120s)
  (tab, game) = (open_tab("/"), Fixture(Round.final.seed))
  tab.set_frame_rate(4)
  pick(
    tab,
    1,
    game.away.turns.first_where(turn => turn.is_rushed)?.move.stone else panic("he rushes"),
  )
  tab.click("Flip it")
  expect becomes_true(10s, () => tab.is_visible("Play"))
  expect call(tab).starts_with("The board's gone up!")
}

test "at full time, the final bears out no pet theory, and the Semi-Final bears out Alan's" {
  set_time_limit(120s)
  tab = open_tab("/")
  tab.click("Result")
  expect tab.texts(css(".evidence")) == [
    "Not borne out. Stones under 250 mm long have caused 14 mm of creep apiece, and the others 59 mm.",
    "Not borne out. Ironstones have caused 39 mm of creep apiece, and the others 40 mm.",
    "Not borne out. Sheep have set off 18% of all the creep, and frost 82%.",
  ]

  tab.type("Match", "The Semi-Final")
  tab.click("Result")
  expect tab.texts(css(".alan .evidence"))
    == ["Holding up. Ironstones have caused 96 mm of creep apiece, and the others 25 mm."]
}

test "John ends each of the other four matches with its winner and both walls' stone-years" {
  set_time_limit(120s)
  (round, result) = each(
    (Round.semi_final, "Morag's wall wins, by 0 stone-years lost to 825."),
    (Round.quarter_final, "Morag's wall wins, by 400 stone-years lost to 621."),
    (Round.derby, "Morag's wall wins, by 0 stone-years lost to 390."),
    (Round.upset, "Derek's wall wins, by 0 stone-years lost to 301."),
  )
  tab = open_tab("/")
  tab.type("Match", round.title)
  tab.click("Result")
  expect call(tab) == "It's all over! {result}"
}
