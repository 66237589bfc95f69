import ../game/fixture { Fixture }
import ../game/rounds { Round }
import ../game/substitution { Substitution, substitute }
import ../replay/ticks { full_time }
import ../viewer { named, pebble }

test "a stone that has just been put back has had its look-in" {
  game = Fixture(Round.final.seed)
  turn = game.home.turns.first_where(found => found.rejected.size > 0) else panic("she's fussy")
  expect card_at(Footage(game.heap, game.home), turn.rejected[0], turn.ends - 5).story
    == "Tried and rejected once."
}

test "a stone isn't wedged home before the first blow, or laid at a time that's still to come" {
  game = Fixture(Round.final.seed)
  turn = game.home.turns.first_where(found => found.move.is_wedged) else panic("she wedges")
  tick = turn.ends - (turn.ends - turn.starts) / turn.jobs().size + 1
  expect card_at(Footage(game.heap, game.home), turn.move.stone, tick).story
    .ends_with(" at {time_of_day(tick)}.")
}

test "a stone that's taken off says who came on for it" {
  game = Fixture(Round.final.seed)
  offer = Substitution { waller: :derek, stone: pebble(), change: :swap(named("Lucky Ron")) }
  feed = Footage(game.heap, Frozen.of(substitute(game, offer)))
  expect card_at(feed, pebble(), full_time).story
    == "Tried and rejected once. Taken off for Lucky Ron."
}
