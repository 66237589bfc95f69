import ../game/fixture { Fixture, Waller }
import ../game/rounds { Round }
import ../game/substitution { Substitution, changes_for, substitute }
import ../replay/reel { Reel }
import ../replay/referee { foul_at }
import ./commentary
import ./highlights { tumble_years }

test "the waller isn't blamed for the viewer's own choice" {
  game = Fixture(Round.final.seed)
  stone = culprit(game.away.century.tumbles[0])
  future = substitute(game, Substitution { waller: :derek, stone, change: :flip })
  finding = the_choice(Footage(game.heap, Frozen.of(future)), stone).finding
  expect finding.starts_with("This one's yours") and not finding.contains("isn't turned")
}

// Makes one of the substitutions on offer, and checks what the page would show of each tumble.
fn check_rematch(game: Fixture, waller: Waller, turn: Int, option: Int) {
  original = Footage(game.heap, game.future_of(waller))
  stone = original.future.turns.get(turn)?.move.stone else return
  change = changes_for(game.heap, stone).get(option) else return
  future = substitute(game, Substitution { waller, stone, change }) catch _ { return }
  feed = Footage(game.heap, Frozen.of(future))

  script = commentary.script([original, feed], "a change", Reel(tumble_years([original, feed])))
  expect script[0].tick == 0
  for tumble in feed.future.century.tumbles {
    shown = exhibits(feed, tumble)
    expect shown.is_sorted_by(exhibit => -exhibit.tick)
    expect shown.all(exhibit => feed.scene_at(exhibit.tick).find(exhibit.trail[0]) is not none)
    for tick in tumble_starts(tumble.year)..=tumble_ends(tumble.year) by 20 {
      standing = feed.scene_at(tick).solids.filter(solid => solid.whereabouts == :wall)
      expect standing.map(solid => solid.outline)
        == feed.wall_at(tick).pieces.map(piece => piece.outline)
      expect foul_at(feed, tick) is none
    }
  }
}

test "after any substitution, each tumble can be shown, and followed backward in time" {
  game = Fixture(each(Round.all).seed)
  waller = each(Waller.all)
  for turn in 0..90 by 11 { check_rematch(game, waller, turn, turn % 5) }
}
