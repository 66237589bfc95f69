// Steps and samples that the tests share.
import test_tabs { BrowserTab, css }
import ./afternoon/heap { tip_out }
import ./analysis/real_match { RealMatch }
import ./coverage { Rematch }
import ./game/fixture { Fixture, Waller }
import ./game/rounds { Round }
import ./game/substitution { Change, Substitution, changes_for }
import ./replay/footage { Footage }
import ./replay/reel { Reel }
import ./replay/scene { Whereabouts }

// The reel has slow motion for each tumble on the screens, and the final's one tumble is in
// year 60.
pub fn scrub(tab: BrowserTab, tick: Int, tumble_years: [Int] = [60]) {
  tab.type("Timeline", "{Reel(tumble_years).frame_of(tick)}")
}

pub fn clock_text(tab: BrowserTab) -> Text { tab.texts(css("#clock")).join("") }

// The stone that has this name in a match.
pub fn named(name: Str, round: Round = :final) -> Int {
  tip_out(round.seed).stones.find_where(stone => stone.name == name) else panic("it's playing")
}

// The stone that loses the final.
pub fn pebble() -> Int { named("Pebblé") }

// A stone and any wedge under it both wear its shirt number, which counts from 1, and ids from 0.
pub fn parts_selector(stone: Int) -> Text { ".boulder[data-stone='{stone + 1}']" }

pub fn stone_selector(stone: Int) -> Text { "{parts_selector(stone)}:not(.wedge)" }
pub fn wedge_selector(stone: Int) -> Text { "{parts_selector(stone)}.wedge" }

// The page numbers its screens, so `side` is 0 for the left one and 1 for the right.
pub fn pick(tab: BrowserTab, side: Int, stone: Int) {
  tab.click(css("#screen-{side} {stone_selector(stone)}"))
}

// Makes a substitution from the card of a stone that's in the picture.
pub fn bring_on(tab: BrowserTab, side: Int, stone: Int, option: Str) {
  tab.click("Tools down")
  pick(tab, side, stone)
  tab.click(option)
}

// The cells of each row in a panel's table.
pub fn rows_in(tab: BrowserTab, panel: Str, columns: Int) -> List<Text> {
  cells = tab.texts(css("{panel} tbody td")).filter(cell => cell != "")
  cells.chunks(columns).map(row => row.join(" | "))
}

// Where some of the substitutions on offer lead, of each kind and from the footings to the copes.
pub fn rematches(game: Fixture, waller: Waller) -> List<Rematch> {
  var sample = List<Rematch>()
  (real, turns) = (RealMatch(game), game.future_of(waller).turns)
  for index in 0..turns.size by 11 {
    stone = turns[index].move.stone
    change = changes_for(game.heap, stone).get(index % 5) else continue
    sample.push(Rematch(game, real, Substitution { waller, stone, change }) catch _ { continue })
  }

  sample
}

// The waller's own wall, and each of those rematches.
pub fn sampled_walls(game: Fixture, waller: Waller) -> List<Footage> {
  rematches(game, waller).map(made => made.yours) + [own_wall(game, waller)]
}

pub fn own_wall(game: Fixture, waller: Waller) -> Footage {
  Footage(game.heap, game.future_of(waller))
}

pub fn real_walls(game: Fixture) -> List<Footage> {
  [Footage(game.heap, game.home), Footage(game.heap, game.away)]
}

// A wall as it was built, and after one substitution.
pub fn futures(round: Round, waller: Waller, name: Str, change: Change) -> Rematch {
  (game, offer) = (Fixture(round.seed), Substitution { waller, stone: named(name, round), change })
  Rematch(game, RealMatch(game), offer) catch _ { panic("it's allowed") }
}

// How many stones a spectator would count in any of these places. Wedges don't count.
pub fn stones_seen(feed: Footage, tick: Int, places: [Whereabouts]) -> Int {
  feed.scene_at(tick).solids
    .count(solid => places.has(solid.whereabouts) and not solid.part.is_wedge)
}
