import test_tabs { BrowserTab, css, open_tab }
import ../replay/footage { tumble_starts }
import ../replay/ticks { Season, full_time }
import ../viewer { bring_on, named, pebble, rows_in, scrub }

with test_tabs

fn rows(tab: BrowserTab) -> List<Text> { rows_in(tab, "#report", 5) }

// Saved, Delayed, Lost, Hastened and the total gain.
fn totals(tab: BrowserTab) -> Text { tab.texts(css("#report dd")).join(" ") }

test "with no substitution in force, the report says how to make one" {
  set_time_limit(120s)
  tab = open_tab("/")
  tab.click("Your doing")
  expect tab.has_text(css("#report"), "To make one, pick a stone") and totals(tab) == ""

  bring_on(tab, 1, pebble(), "Flip it")
  expect tab.texts(css("#report dt"))
    == ["Saved", "Delayed", "Lost", "Hastened", "Stone-years gained"]
  expect not tab.has_text(css("#report"), "To make one")
  tab.click("Take it back")
  expect tab.has_text(css("#report"), "To make one, pick a stone") and totals(tab) == ""
}

test "the report on Pebblé flipped follows the clock, and reads the same on the way back" {
  set_time_limit(120s)
  tab = open_tab("/")
  bring_on(tab, 1, pebble(), "Flip it")
  tab.click("Your doing")
  moments: List<(Int, Text, Int)> = [
    (tumble_starts(60), "0 0 0 0 0", 0),
    (tumble_starts(60) + 1, "19 0 0 0 +19", 19),
    (Season.frost.middle(70), "19 0 0 0 +209", 19),
    (tumble_starts(85) + 1, "13 6 0 0 +488", 19),
    (full_time, "13 6 0 0 +683", 19),
  ]

  var read = Map<Int, List<Text>>()
  for (tick, summed, count) in moments + moments.reversed() {
    scrub(tab, tick, [60, 85])
    listed = rows(tab)
    expect totals(tab) == summed and listed.size == count
    expect tab.is_visible("No stone's fate has differed.") == (count == 0)
    expect read.get_or_insert(tick, listed) == listed
  }

  last = read.get(full_time) else panic("it was read")
  expect last[0] == "Pebblé | Saved | Fell in year 60 | Standing | +41"
  expect last[1] == "Old Keith | Saved | Fell in year 60 | Standing | +41"
  expect last[18] == "Scree Adams | Delayed | Fell in year 60 | Fell in year 85 | +25"
}

test "the report gives losses after gains" {
  set_time_limit(120s)
  tab = open_tab("/")
  tab.type("Match", "The Quarter-Final")
  bring_on(tab, 1, named("Gentle Nobby", :quarter_final), "Flip it")
  tab.click("Your doing")
  scrub(tab, Season.frost.middle(90), [65, 82, 92])
  expect totals(tab) == "0 15 6 0 +201"
  expect rows(tab)[15..].all(row => row.ends_with("| Lost | Standing | Fell in year 82 | −9"))
  tab.click("Result")
  expect totals(tab) == "3 15 0 6 +222" and rows(tab).size == 24
  expect rows(tab)[18..]
    .all(row => row.ends_with("| Hastened | Fell in year 92 | Fell in year 82 | −10"))
}

test "a substitute's row names both stones, and opens its card in my future" {
  set_time_limit(120s)
  tab = open_tab("/")
  bring_on(tab, 1, pebble(), "Swap for Gentle Des")
  tab.click("Result")
  tab.click("Your doing")
  expect rows(tab)[0]
    == "Gentle Des, on for Pebblé | Delayed | Fell in year 60 | Fell in year 91 | +31"
  tab.click("Gentle Des, on for Pebblé")
  expect tab.texts(css("#desk h3")).first() == "Gentle Des"
  expect tab.texts(css(".standing")) == ["Your sub · Fell in year 91"]
}

test "at full time, and not before, the report and the final call judge the real match" {
  set_time_limit(120s)
  (option, verdict) = each(
    (
      "Wedge it",
      "have beaten Morag, on belly difference, 105 mm to 108. That overturns the real result!",
    ),
    (
      "Swap for Lucky Ron",
      "still have lost to Morag, on belly difference, 145 mm to 108. The real result stands.",
    ),
  )
  tab = open_tab("/")
  bring_on(tab, 1, pebble(), option)
  tab.click("Your doing")
  scrub(tab, full_time - 1)
  expect not tab.has_text(css("main"), "With your wall")
  tab.click("Result")
  expect tab.texts(css("#report .verdict")) == ["With your wall, Derek would {verdict}"]
  expect tab.texts(css(".commentary p"))[0]
    == "It's all over! Your wall wins, by 0 stone-years lost to 779. With your wall, Derek would {verdict}"
}
