import ../viewer { sampled_walls }
import ../winters/century { tipping_mm }
import ../winters/tumbles { has_fallen }
import ./rounds { Round }

test "every micron that a stone moves is put down to some stone" {
  tallies = Fixture(each(0..8)).away.century.tallies[100]
  expect tallies.sum(tally => tally.moved()) == tallies.sum(tally => tally.caused) > 0
}

test "a tumble's shares add up to how far its first stone had moved" {
  century = Fixture(each(1, 22, 29, 33)).away.century
  expect not century.tumbles.is_empty()
  for tumble in century.tumbles {
    first = tumble.falls[0].stone
    expect tumble.shares.sum(share => share.microns) == century.tallies[tumble.year][first].moved()
    expect century.tallies[tumble.year - 1][first].moved()
      < 180_000
      <= century.tallies[tumble.year][first].moved()
  }
}

test "the stones that survive a tumble stay exactly where they were" {
  century = Fixture(each(1, 22, 29, 33)).away.century
  falls = century.tumbles.flat_map(tumble => tumble.falls)
  survivors = century.walls[0].pieces.filter(piece => not has_fallen(falls, piece.part.stone))
  expect century.walls[100].pieces.map(piece => piece.outline)
    == survivors.map(piece => piece.outline)
}

fn expect_no_overhang(century: Century) {
  for year in 1..=100 {
    (wall, tallies) = (century.walls[year - 1], century.tallies[year])
    for piece in wall.pieces {
      for below in wall.stones_under(piece) {
        expect (tallies[piece.part.stone].moved() - tallies[below].moved()).abs()
          < tipping_mm * 1000
      }
    }
  }
}

test "however a wall bellies, no stone's middle is out past a stone that it bears on" {
  expect_no_overhang(Fixture(each(0..30)).away.century)
}

test "in the five matches, as built or after a substitution, no stone creeps past what it bears on" {
  (game, waller) = (Fixture(each(Round.all).seed), each(Waller.all))
  for feed in sampled_walls(game, waller) { expect_no_overhang(feed.future.century) }
}
