// Steps that the page tests share.
import test_tabs { BrowserTab, css }
import ./replay/reel { Reel }

// The reel has slow motion for each tumble on the screens, and the final's one tumble is in
// year 60.
pub fn scrub(tab: BrowserTab, tick: Int, tumble_years: [Int] = [60]) {
  tab.type("Timeline", "{Reel(tumble_years).frame_of(tick)}")
}

pub fn clock_text(tab: BrowserTab) -> Text { tab.texts(css("#clock")).join("") }
