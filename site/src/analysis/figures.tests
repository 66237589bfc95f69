import ../game/fixture { Fixture, Waller }
import ../game/rounds { Round }
import ../replay/footage { tumble_starts }
import ../replay/scene { Whereabouts }
import ../viewer { as_built, futures, named, sampled_walls, stones_seen }

test "if nothing falls the smaller belly wins, and identical walls draw" {
  [slim, stout] = as_built(Fixture(0)) else panic("there are two")
  last = [slim, stout].map(feed => figures_at(feed, full_time))
  expect last.all(counted => counted.lost == 0) and last[0].belly_mm < last[1].belly_mm
  expect winner([slim, stout]) == 0 and winner([stout, slim]) == 1
  expect winner([slim, slim]) is none
}

test "as built, each match has its stone-years and its winner" {
  (round, stone_years, won) = each(
    (Round.final, [0, 779], 0),
    (Round.semi_final, [0, 825], 0),
    (Round.quarter_final, [400, 621], 0),
    (Round.derby, [0, 390], 0),
    (Round.upset, [301, 0], 1),
  )
  feeds = as_built(Fixture(round.seed))
  expect feeds.map(feed => figures_at(feed, full_time).stone_years) == stone_years
  expect winner(feeds) == won
}

test "in the Semi-Final, a substitute's stone-years come from the tumbles that follow" {
  (spare, name, tumbles, stone_years) = each<(Str, Str, List<(Int, Int)>, Int)>(
    ("Lucky Trevor", "Old Clive", [(83, 12), (96, 9)], 261),
    ("Paul Shoals", "Old Alf", [(68, 12), (81, 2), (94, 8)], 492),
  )
  feed = futures(:semi_final, :derek, name, :swap(named(spare, :semi_final)))[1]
  expect feed.future.century.tumbles.map(tumble => (tumble.year, Int(tumble.falls.size))) == tumbles
  expect figures_at(feed, full_time).stone_years == stone_years
}

test "the stone-years are what a spectator would get by counting the fallen stones every year" {
  set_time_limit(120s)
  (game, waller) = (Fixture(each(Round.all).seed), each(Waller.all))
  down = Whereabouts.all.filter(place => place != :wall)
  for feed in sampled_walls(game, waller) {
    expect figures_at(feed, ticks.first_winter - 1).stone_years == 0
    var earlier_years = 0
    for year in 1..=100 {
      last = Season.spring.ends(year) - 1
      for tick in [Season.frost.starts(year), tumble_starts(year), tumble_starts(year) + 1, last] {
        expect figures_at(feed, tick).stone_years == earlier_years + stones_seen(feed, tick, down)
      }

      earlier_years += stones_seen(feed, last, down)
    }

    expect figures_at(feed, full_time).stone_years == earlier_years
  }
}
