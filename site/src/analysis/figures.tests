import ../game/fixture { Fixture, Waller }
import ../game/rounds { Round }
import ../replay/footage { tumble_starts }
import ../replay/scene { Whereabouts }
import ../replay/ticks { Season, full_time }
import ../viewer { futures, named, sampled_walls, stones_seen }

test "in the Semi-Final, a substitute's stone-years come from the tumbles that follow" {
  (spare, name, tumbles, stone_years) = each<(Str, Str, List<(Int, Int)>, Int)>(
    ("Lucky Trevor", "Old Clive", [(83, 12), (96, 9)], 261),
    ("Paul Shoals", "Old Alf", [(68, 12), (81, 2), (94, 8)], 492),
  )
  feed = futures(:semi_final, :derek, name, :swap(named(spare, :semi_final))).yours
  expect feed.future.century.tumbles.map(tumble => (tumble.year, Int(tumble.falls.size))) == tumbles
  expect figures_at(feed, full_time).stone_years == stone_years
}

test "the stone-years are what a spectator would get by counting the fallen stones every year" {
  set_time_limit(120s)
  (game, waller) = (Fixture(each(Round.all).seed), each(Waller.all))
  down = Whereabouts.all.filter(place => place != :wall)
  for feed in sampled_walls(game, waller) {
    expect figures_at(feed, ticks.first_winter - 1).stone_years == 0
    var earlier_years = 0
    for year in 1..=100 {
      last = Season.spring.ends(year) - 1
      for tick in [Season.frost.starts(year), tumble_starts(year), tumble_starts(year) + 1, last] {
        expect figures_at(feed, tick).stone_years == earlier_years + stones_seen(feed, tick, down)
      }

      earlier_years += stones_seen(feed, last, down)
    }

    expect figures_at(feed, full_time).stone_years == earlier_years
  }
}
