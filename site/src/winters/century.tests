import ../wall/outline { Outline }
import ../wall/samples { brick, stack_of }
import ./tumbles { Share }
import ./weather { Ewe, Frost }

// Two towers of bricks. Stone 3, at the waist of the first, has 30 mm of daylight under one end.
fn towers() -> Stack {
  low = List.filled(10, 30) + List.filled(30, 0)
  rocker = Outline { left: 100, low, thickness: low.map(mm => Size(200 - mm)) }
  sound = brick(100, 40, 200)
  stack_of(
    [brick(100, 40, 220), sound, sound, rocker, sound, sound].list()
      + List.filled(4, brick(300, 40, 200))
  )
}

fn steady(years: Size, severity: Int, lean_kg: Int = 0) -> List<Winter> {
  List.filled(years, Winter {
    frost: Frost { severity, column: 0, reach: 1 },
    ewes: [Ewe { column: 120, lean_kg }],
  })
}

test "one winter moves a stone by its own rocking and its neighbours'" {
  // The rocker feels 910 of its own, and 8, 8, 5 and 2 from the neighbours that carry weight.
  tally = endure(towers(), 10, steady(1, 10, lean_kg: 60)).tallies[1][3]
  expect (tally.by_frost, tally.by_sheep) == (933 * 4, 933 * 5)
}

test "the rocking stone goes first, and takes down what bore on it and nothing else" {
  century = endure(towers(), 10, steady(60, 10))
  [tumble] = century.tumbles else panic("there should be one tumble")

  // It moves 4 × 933 microns a year, and so passes 180 mm in the 49th.
  expect tumble.year == 49
  expect tumble.falls.map(fall => (fall.stone, fall.after))
    == [(3, none), (4, some(3)), (5, some(4))]
  expect tumble.shares[0] == Share { stone: 3, microns: 49 * 4 * 910 }
  expect century.walls[48].stone_count() == 10 and century.walls[49].stone_count() == 7
}

test "without frost or sheep, nothing moves" {
  expect endure(towers(), 10, steady(100, 0)).tallies[100].all(tally => tally == Tally {})
}

test "each year has its own winter" {
  weather = steady(1, 10) + steady(1, 0) + steady(1, 0, lean_kg: 60)
  expect endure(towers(), 10, weather).tallies.map(year => (year[3].by_frost, year[3].by_sheep))
    == [(0, 0), (933 * 4, 0), (933 * 4, 0), (933 * 4, 933 * 5)]
}
