import ./outline { Outline }
import ./samples { brick, stack_of }

// An 18 kg lintel with feet in columns 17 and 27. Its middle is at 19.5, so the left foot takes
// 3/4.
fn lintel() -> Outline {
  Outline {
    ..brick(10, 20, 100),
    low: List.filled_by(20, i => if i == 7 or i == 17 { 0 } else { 5 }),
  }
}

test "the nearer contact takes more of the weight, and it all reaches the ground" {
  loads = all_loads(stack_of([brick(0, 20, 100), brick(20, 20, 100), lintel()]))
  expect loads.map(load => (load.piece, load.contact.column, load.grams)) == [
    (2, 17, 13_500), (2, 27, 4500), (1, 20, 11_250), (1, 39, 11_250), (0, 0, 15_750),
    (0, 19, 15_750),
  ]
}

test "one stone's share of the weight can be followed by itself" {
  wall = stack_of([brick(0, 20, 100), brick(20, 20, 100), lintel()])
  expect loads_through(wall, 2).map(load => load.grams) == [13_500, 4500, 2250, 2250, 6750, 6750]
  expect loads_through(wall, 1).map(load => load.grams) == [11_250, 11_250]
}
