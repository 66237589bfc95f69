import test_tabs { BrowserTab, css, open_tab, wait }
import ../replay/footage { tumble_starts }
import ../replay/ticks { full_time }
import ../viewer { bring_on, futures, named, parts_selector, pebble, scrub, stone_selector }

with test_tabs

// How many marks of this kind each screen has.
fn marked(tab: BrowserTab, kind: Str = ".mark") -> List<Int> {
  [0, 1].map(side => tab.count(css("#screen-{side} {kind}")))
}

test "with Pebblé flipped, the same 19 stones are marked in the wall, in the air and on the grass" {
  set_time_limit(120s)
  (tab, original) = (open_tab("/"), futures(:final, :derek, "Pebblé", :flip).original)
  fallers = original.future.century.tumbles[0].falls.map(fall => stone_selector(fall.stone))
  bring_on(tab, 1, pebble(), "Flip it")
  moments: List<(Int, Text, List<Int>)> = [
    (tumble_starts(60), ".boulder", [0, 0]),
    (tumble_starts(60) + 1, ".in-air", [19, 0]),
    (tumble_starts(70), ".in-wall", [0, 19]),
    (tumble_starts(85) + 100, ".in-air", [0, 6]),
    (full_time, ".in-grass", [19, 6]),
  ]

  for (tick, whereabouts, counts) in moments + moments.reversed() {
    scrub(tab, tick, [60, 85])
    expect marked(tab) == if tick > tumble_starts(60) { [19, 19] } else { [0, 0] }
    expect marked(tab, ":is({fallers.join(", ")}) .gain") == marked(tab)
    expect marked(tab, "{whereabouts} .mark") == counts
  }
}

test "the switch comes with a substitution, starts on, and takes the marks and their key away" {
  set_time_limit(120s)
  tab = open_tab("/")
  for _ in 0..2 {
    expect not tab.is_visible("Difference") and tab.count(css(".mark-key")) == 0
    bring_on(tab, 1, pebble(), "Flip it")
    tab.click("Result")
    expect tab.attribute("Difference", "aria-pressed") == "true" and marked(tab) == [19, 19]
    expect tab.texts(css(".mark-key li")) == ["Gain: saved or delayed", "Loss: lost or hastened"]
    tab.click("Difference")
    expect marked(tab) == [0, 0] and tab.count(css(".mark-key")) == 0
    tab.click("Take it back")
  }
}

test "the marks stay on while the replay plays" {
  set_time_limit(120s)
  tab = open_tab("/")
  tab.set_frame_rate(2)
  bring_on(tab, 1, pebble(), "Wedge it")
  scrub(tab, tumble_starts(60))
  tab.click("Play")
  wait(1500ms)
  expect tab.is_visible("Pause") and marked(tab) == [19, 19]
}

test "gains and losses have different shapes, as in the key" {
  set_time_limit(120s)
  tab = open_tab("/")
  tab.type("Match", "The Quarter-Final")
  bring_on(tab, 1, named("Gentle Nobby", :quarter_final), "Flip it")
  tab.click("Result")
  expect marked(tab, ".gain circle") == [18, 18] and marked(tab, ".loss rect") == [6, 6]
  expect tab.count(css(".mark-key .gain circle, .mark-key .loss rect")) == 2
}

test "each screen marks its own stone in a swapped place, and a marked stone can be picked" {
  set_time_limit(120s)
  (tab, (side, name)) = (open_tab("/"), each((0, "Pebblé"), (1, "Lucky Ron")))
  bring_on(tab, 1, pebble(), "Swap for Lucky Ron")
  scrub(tab, tumble_starts(60) + 1)

  // Measuring moves the test to Chromium, where a click goes to whatever is under the pointer.
  sign = css("#screen-{side} {parts_selector(named(name))} .sign")
  expect tab.bounding_box(sign).width > 10.0
  tab.click(sign)
  expect tab.texts(css("#desk h3")).first() == name
}
