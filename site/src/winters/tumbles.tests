import ../wall/samples { brick, stack_of }
import ../wall/stack { Part }

fn fallers(wall: Stack, first: Int) -> List<(Int, Int?)> {
  falls_after(wall, first).map(fall => (fall.stone, fall.after))
}

test "a stone falls if either of its supports does, but not for overhanging one" {
  // Stone 3 bridges 0 and 2, and passes over 1.
  wall = stack_of([brick(0, 10, 100), brick(10, 10, 50), brick(20, 10, 100), brick(5, 20, 50)])
  expect fallers(wall, 0) == [(0, none), (3, some(0))]
  expect fallers(wall, 1) == [(1, none)]
  expect fallers(wall, 2) == [(2, none), (3, some(2))]
}

test "a stone falls with whatever its wedge was on" {
  var wall = stack_of([brick(0, 20, 100), brick(20, 20, 70)])
  wall.lay(Part { stone: 2, is_wedge: true }, brick(22, 6, 32))
  wall.lay(Part { stone: 2 }, brick(5, 24, 50))
  expect fallers(wall, 1) == [(1, none), (2, some(1))]
}

test "the largest share comes first, a tie goes to the lower number, and the innocent have none" {
  expect shares_of([5, 0, 9, 9]).map(share => (share.stone, share.microns))
    == [(2, 9), (3, 9), (0, 5)]
}
