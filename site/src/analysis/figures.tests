import ../game/fixture { Fixture }

test "if nothing falls the smaller belly wins, and identical walls draw" {
  game = Fixture(0)
  (slim, stout) = (Footage(game.heap, game.home), Footage(game.heap, game.away))
  last = [slim, stout].map(feed => figures_at(feed, full_time))
  expect last.all(counted => counted.lost == 0) and last[0].belly_mm < last[1].belly_mm
  expect winner([slim, stout]) == 0 and winner([stout, slim]) == 1
  expect winner([slim, slim]) is none
}
