// Steps and samples that the tests share.
import test_tabs { BrowserTab, css }
import ./afternoon/heap { tip_out }
import ./game/fixture { Fixture, Waller }
import ./game/rounds { Round }
import ./game/substitution { Change, Substitution, changes_for, substitute }
import ./replay/footage { Footage }
import ./replay/reel { Reel }

// The reel has slow motion for each tumble on the screens, and the final's one tumble is in
// year 60.
pub fn scrub(tab: BrowserTab, tick: Int, tumble_years: [Int] = [60]) {
  tab.type("Timeline", "{Reel(tumble_years).frame_of(tick)}")
}

pub fn clock_text(tab: BrowserTab) -> Text { tab.texts(css("#clock")).join("") }

// The stone that has this name in a match.
pub fn named(name: Str, round: Round = :final) -> Int {
  tip_out(round.seed).stones.find_where(stone => stone.name == name) else panic("it's playing")
}

// The stone that loses the final.
pub fn pebble() -> Int { named("Pebblé") }

pub fn pick(tab: BrowserTab, side: Int, stone: Int) {
  tab.click(css("#screen-{side} .boulder[data-stone='{stone + 1}']:not(.wedge)"))
}

// Makes a substitution from the card of a stone that's in the picture.
pub fn bring_on(tab: BrowserTab, side: Int, stone: Int, option: Str) {
  tab.click("Tools down")
  pick(tab, side, stone)
  tab.click(option)
}

// The cells of each row in a panel's table.
pub fn rows_in(tab: BrowserTab, panel: Str, columns: Int) -> List<Text> {
  cells = tab.texts(css("{panel} tbody td")).filter(cell => cell != "")
  cells.chunks(columns).map(row => row.join(" | "))
}

// Where some of the substitutions on offer lead, of each kind and from the footings to the copes.
pub fn rematches(game: Fixture, waller: Waller) -> List<Footage> {
  var feeds = List<Footage>()
  turns = game.future_of(waller).turns
  for index in 0..turns.size by 11 {
    stone = turns[index].move.stone
    change = changes_for(game.heap, stone).get(index % 5) else continue
    future = substitute(game, Substitution { waller, stone, change }) catch _ { continue }
    feeds.push(Footage(game.heap, Frozen.of(future)))
  }

  feeds
}

pub fn as_built(game: Fixture) -> List<Footage> {
  [Footage(game.heap, game.home), Footage(game.heap, game.away)]
}

// A wall as it was built, and after one substitution.
pub fn futures(round: Round, waller: Waller, name: Str, change: Change) -> List<Footage> {
  (game, offer) = (Fixture(round.seed), Substitution { waller, stone: named(name, round), change })
  future = substitute(game, offer) catch _ { panic("it's allowed") }
  [Footage(game.heap, game.future_of(waller)), Footage(game.heap, Frozen.of(future))]
}
