import ../coverage { Rematch }
import ../game/fixture { Fixture, Waller }
import ../game/rounds { Round }
import ../game/substitution { Change }
import ../replay/footage { tumble_ends, tumble_starts, tumble_years }
import ../replay/ticks { Season, first_winter, full_time }
import ../viewer { futures, named, pebble, rematches, sampled_walls }
import ./figures { figures_at }

// The rows in their order, with each run of like ones counted, and then the total.
fn digest(made: Rematch, tick: Int) -> Text {
  rows = rows_at(made.original, made.yours, tick)
  var runs = Map<Text, Int>()
  for row in rows { runs.get_or_insert("{row.fate.label} at {row.gain}", 0) += 1 }
  runs.map((like, count) => "{count} {like}, ").join("") + "{total_gain(rows)} in all"
}

fn years_of(row: Row) -> (Int?, Int?) { (row.original.fell, row.yours.fell) }

test "Pebblé flipped saves 19 from the first frame of their fall, and 6 of them only until year 85" {
  made = futures(:final, :derek, "Pebblé", :flip)
  expect digest(made, 0) == "0 in all" and digest(made, tumble_starts(60)) == "0 in all"
  expect digest(made, tumble_starts(60) + 1) == "19 Saved at 1, 19 in all"
  expect digest(made, Season.frost.middle(70)) == "19 Saved at 11, 209 in all"
  expect digest(made, tumble_starts(85)) == "19 Saved at 26, 494 in all"
  expect digest(made, tumble_starts(85) + 1) == "13 Saved at 26, 6 Delayed at 25, 488 in all"
  expect digest(made, full_time) == "13 Saved at 41, 6 Delayed at 25, 683 in all"

  names =
    rows_at(made.original, made.yours, full_time).map(row => made.yours.name_of(row.yours.stone))
  expect names[..2] == ["Pebblé", "Old Keith"] and names.last() == "Scree Adams"
}

test "a substitute shares a place with the stone that it replaced" {
  made = futures(:final, :derek, "Pebblé", :swap(named("Gentle Des")))
  rows = rows_at(made.original, made.yours, full_time)
  expect digest(made, full_time) == "19 Delayed at 31, 589 in all"
  expect rows.all(row => years_of(row) == (some(60), some(91)))
  expect rows[0].original.stone == pebble() and rows[0].yours.stone == named("Gentle Des")
}

test "Lucky Ron saves the same 19 places as a wedge under Pebblé" {
  places = [Change.wedge, :swap(named("Lucky Ron"))].map(change => {
    made = futures(:final, :derek, "Pebblé", change)
    expect digest(made, full_time) == "19 Saved at 41, 779 in all"
    rows_at(made.original, made.yours, full_time).map(row => row.place)
  })

  expect places[0] == places[1]
}

test "a lost stone becomes a hastened one when it falls as built too" {
  made = futures(:quarter_final, :derek, "Gentle Nobby", :flip)
  expect digest(made, Season.frost.middle(90)) == "15 Delayed at 17, 6 Lost at -9, 201 in all"
  expect digest(made, full_time) == "15 Delayed at 17, 3 Saved at 9, 6 Hastened at -10, 222 in all"
  expect rows_at(made.original, made.yours, full_time)[18..]
    .all(row => years_of(row) == (some(92), some(82)))
}

test "a substitution that brings down Morag's wall has only losses" {
  made = futures(:final, :morag, "Steady Des", :swap(named("Gentle Des")))
  expect digest(made, full_time) == "18 Lost at -46, -828 in all"
  expect rows_at(made.original, made.yours, full_time).all(row => years_of(row) == (none, some(55)))
}

test "stones that fall in the same year in both futures have no rows" {
  expect digest(futures(:semi_final, :derek, "Mossy Wilf", :flip), full_time) == "0 in all"
}

test "Paul Shoals delays 21 stones in the Semi-Final, and loses Uncle Keith" {
  made = futures(:semi_final, :derek, "Old Alf", :swap(named("Paul Shoals", :semi_final)))
  rows = rows_at(made.original, made.yours, full_time)
  expect rows.size == 22 and rows[..21].all(row => row.fate == :delayed)
  expect made.yours.name_of(rows[21].yours.stone) == "Uncle Keith"
  expect (rows[21].fate, rows[21].yours.fell, rows[21].gain) == (Fate.lost, some(94), -7)
  expect total_gain(rows) == 333
}

// For each place, how many years a spectator has seen the wall without its stone.
fn years_missing(feed: Footage, tick: Int) -> List<Int> {
  earlier = feed.future.century.walls[..year_of(tick)]
  scene = feed.scene_at(tick)
  feed.future.turns.map(turn => {
    stone = turn.move.stone
    earlier.count(wall => wall.index_of(stone) is none)
      + (if scene.find(stone)?.whereabouts == :wall { 0 } else { 1 })
  })
}

test "round every tumble, the rows are what a spectator has seen, and add up to the statistics" {
  set_time_limit(120s)
  (game, waller) = (Fixture(each(Round.all).seed), each(Waller.all))
  for made in rematches(game, waller) {
    (original, yours) = (made.original, made.yours)
    moments = tumble_years([original, yours]).flat_map(
      year => [
        tumble_starts(year),
        tumble_starts(year) + 1,
        tumble_ends(year),
        Season.spring.ends(year),
      ].list()
    )
    for tick in moments + [first_winter, full_time] {
      (rows, was, now) =
        (rows_at(original, yours, tick), years_missing(original, tick), years_missing(yours, tick))
      seen = List.filled_by(was.size, place => (place, was[place] - now[place]))
      expect rows.map(row => (row.place, row.gain))
        == seen.filter(((_, gain)) => gain != 0).sorted_by(((_, gain)) => -gain)
      expect rows.all(row => row.fate.is_gain == (row.gain > 0))
      expect total_gain(rows)
        == figures_at(original, tick).stone_years - figures_at(yours, tick).stone_years
    }
  }
}

test "no stone is laid twice or falls twice, which the proof of the total takes as given" {
  set_time_limit(120s)
  (game, waller) = (Fixture(each(Round.all).seed), each(Waller.all))
  for future in sampled_walls(game, waller).map(feed => feed.future) {
    laid = future.turns.map(turn => turn.move.stone)
    fallen = future.century.tumbles.flat_map(tumble => tumble.falls.map(fall => fall.stone))
    expect Set.of(laid).size == laid.size and Set.of(fallen).size == fallen.size
    expect fallen.all(stone => laid.has(stone))
  }
}
