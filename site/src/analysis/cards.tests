import ../game/fixture { Fixture, Waller }
import ../game/rounds { Round }
import ../game/substitution { Substitution, substitute, understudies }
import ../replay/ticks { full_time }
import ../viewer { futures, named, pebble }
import ./figures { figures_at }

test "a stone that has just been put back has had its look-in" {
  game = Fixture(Round.final.seed)
  turn = game.home.turns.first_where(found => found.rejected.size > 0) else panic("she's fussy")
  expect card_at(Footage(game.heap, game.home), turn.rejected[0], turn.ends - 5).story
    == "Tried and rejected once."
}

test "a stone isn't wedged home before the first blow, or laid at a time that's still to come" {
  game = Fixture(Round.final.seed)
  turn = game.home.turns.first_where(found => found.move.is_wedged) else panic("she wedges")
  tick = turn.ends - (turn.ends - turn.starts) / turn.jobs().size + 1
  expect card_at(Footage(game.heap, game.home), turn.move.stone, tick).story
    .ends_with(" at {time_of_day(tick)}.")
}

test "a stone that's taken off says who came on for it" {
  feed = futures(:final, :derek, "Pebblé", :swap(named("Lucky Ron"))).yours
  expect card_at(feed, pebble(), full_time).story
    == "Tried and rejected once. Taken off for Lucky Ron."
}

// A wall in which one of the first stones is swapped.
fn with_early_swap(game: Fixture, waller: Waller) -> Footage {
  for turn in game.future_of(waller).turns[..4] {
    stone = turn.move.stone
    for spare in understudies(game.heap, stone) {
      offer = Substitution { waller, stone, change: :swap(spare) }
      return Footage(game.heap, Frozen.of(substitute(game, offer) catch _ { continue }))
    }
  }

  panic("one can be swapped")
}

test "second by second, the cards and the statistics say what a spectator has seen so far" {
  feed = with_early_swap(Fixture(each(Round.all).seed), each(Waller.all))
  var held: Int? = none, put_back = List<Int>(), carried_off = 0
  for tick in 0..=feed.future.turns[7].ends {
    scene = feed.scene_at(tick)
    if held is some(stone) {
      (now, story) = (scene.find(stone)?.whereabouts, card_at(feed, stone, tick).story)
      if now == :heap { put_back.push(stone) }
      if now is none { carried_off += 1 }
      expect story.contains("rejected") == put_back.has(stone)
      expect story.contains("In hand") == (now == :hands)
      expect story.contains("Taken off") == (now is none)
      expect story.contains(" at {time_of_day(tick - 1)}") == (now == :wall)
    }

    expect figures_at(feed, tick).rejected == put_back.size
    for wedge in scene.solids.filter(solid => solid.part.is_wedge) {
      is_said = card_at(feed, wedge.part.stone, tick).story.contains("Wedged home.")
      expect is_said == (wedge.out == 0)
    }

    held = scene.solids.first_where(solid => solid.whereabouts == :hands)?.part.stone
  }

  expect carried_off == 1
}
