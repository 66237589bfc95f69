// Steps that the page tests share.
import test_tabs { BrowserTab, css }
import ./afternoon/heap { tip_out }
import ./game/rounds { Round }
import ./replay/reel { Reel }

// The reel has slow motion for each tumble on the screens, and the final's one tumble is in
// year 60.
pub fn scrub(tab: BrowserTab, tick: Int, tumble_years: [Int] = [60]) {
  tab.type("Timeline", "{Reel(tumble_years).frame_of(tick)}")
}

pub fn clock_text(tab: BrowserTab) -> Text { tab.texts(css("#clock")).join("") }

// The stone that has this name in the final.
pub fn named(name: Str) -> Int {
  tip_out(Round.final.seed).stones.find_where(stone => stone.name == name)
    else panic("it's playing")
}

// The stone that loses the final.
pub fn pebble() -> Int { named("Pebblé") }

pub fn pick(tab: BrowserTab, side: Int, stone: Int) {
  tab.click(css("#screen-{side} .boulder[data-stone='{stone + 1}']:not(.wedge)"))
}
