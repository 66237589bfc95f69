import test_tabs { css, open_tab }
import ../viewer { named, pick, scrub }
import ./end_on { footing_on }

with test_tabs

test "both futures get the same cameras all century, whether both tumble, or either, or neither" {
  set_time_limit(120s)
  (side, name, option) = each(
    (1, "Pebblé", "Flip it"),
    (1, "Pebblé", "Wedge it"),
    (0, "Dusty Nobby", "Flip it"),
    (0, "Old Keith", "Flip it"),
  )
  tab = open_tab("/")
  pick(tab, side, named(name))
  tab.click(option)
  for year in [1, 61, 100] {
    scrub(tab, tumble_starts(year), [])
    shots = [0, 1].map(screen => tab.attribute(css("#screen-{screen} .picture"), "viewBox"))
    expect shots[0] == shots[1] and footing_on(tab, 0) == footing_on(tab, 1)
  }
}
