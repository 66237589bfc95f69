import ../game/fixture { Fixture }
import ../game/rounds { Round }
import ../viewer { real_walls }

test "if nothing falls the smaller belly wins, and identical walls draw" {
  [slim, stout] = real_walls(Fixture(0)) else panic("there are two")
  last = [slim, stout].map(feed => figures_at(feed, full_time))
  expect last.all(counted => counted.lost == 0) and last[0].belly_mm < last[1].belly_mm
  expect outcome_for(slim, stout) == :won and outcome_for(stout, slim) == :lost
  expect outcome_for(slim, slim) == :drawn
}

test "as built, each match has its stone-years and its winner" {
  (round, stone_years, for_morag) = each(
    (Round.final, [0, 779], Outcome.won),
    (Round.semi_final, [0, 825], Outcome.won),
    (Round.quarter_final, [400, 621], Outcome.won),
    (Round.derby, [0, 390], Outcome.won),
    (Round.upset, [301, 0], Outcome.lost),
  )
  feeds = real_walls(Fixture(round.seed))
  expect feeds.map(feed => figures_at(feed, full_time).stone_years) == stone_years
  expect outcome_for(feeds[0], feeds[1]) == for_morag
}
