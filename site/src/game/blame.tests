import ../afternoon/clock
import ../viewer { sampled_walls }
import ../winters/creep { nudges }
import ./fixture { Fixture, Waller }
import ./rounds { Round }

test "the final is lost in year sixty, by a stone that was rushed just before tea" {
  final = Fixture(Round.final.seed)
  expect final.home.century.tumbles.is_empty()
  [tumble] = final.away.century.tumbles else panic("there should be one tumble")
  turn = final.away.turn_of(culprit(tumble)) else panic("the culprit was laid")
  expect tumble.year == 60 and turn.is_rushed and clock.tea - 300 < turn.ends <= clock.tea
}

test "each step of a trail is between two stones that touch in the wall" {
  century = Fixture(each(Round.all).seed).future_of(each(Waller.all)).century
  for tumble in century.tumbles {
    found = trail(century, tumble)
    stones = found.fallers + found.draggers
    expect stones.last() == culprit(tumble) and found.fallers.last() == tumble.falls[0].stone
    expect tumble.shares.all(share => share.microns <= tumble.shares[0].microns)

    wall = century.walls[0]
    for i in 1..stones.size {
      pair = [stones[i - 1], stones[i]]
      expect wall.pieces.any(
        piece => pair.has(piece.part.stone)
          and wall.stones_under(piece).any(below => pair.has(below))
      )
    }
  }
}

test "the first stone to fall isn't always the one to blame" {
  century = Fixture(Round.semi_final.seed).away.century
  expect not trail(century, century.tumbles[0]).draggers.is_empty()
}

test "a stone's share is all that its rocking did to the first faller, winter by winter" {
  game = Fixture(each(Round.all).seed)
  century = game.future_of(each(Waller.all)).century
  for tumble in century.tumbles {
    var owed = Map<Int, Int>()
    for year, winter in game.weather[..tumble.year] {
      wall = century.walls[year].value
      for nudge in nudges(wall, grip.neighbours(wall), winter, game.heap.stones.size) {
        microns = nudge.by_frost + nudge.by_sheep
        if nudge.stone == tumble.falls[0].stone and microns > 0 {
          owed.get_or_insert(nudge.rocker, 0) += microns
        }
      }
    }

    expect Map.of(tumble.shares, share => (share.stone, share.microns)) == owed
    expect owed.get(culprit(tumble)) == owed.values().max()

    // Each percentage is rounded down.
    percents = game.heap.stones.sum(stone => percent_share(tumble, stone.id))
    expect 100 - owed.size < percents <= 100
  }
}

test "the culprit's harm, winter by winter, adds up to its share of the blame" {
  (game, waller) = (Fixture(each(Round.all).seed), each(Waller.all))
  for future in sampled_walls(game, waller).map(feed => feed.future) {
    for tumble in future.century.tumbles {
      harm = List.filled_by(tumble.year, i => harm_in(future.century, tumble, i + 1))
      expect harm.sum() == tumble.shares[0].microns
    }
  }
}
