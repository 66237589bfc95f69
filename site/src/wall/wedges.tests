import ./samples { brick, stack_of }

test "a wedge fills the gap under an overhanging end, and takes weight" {
  (step, stone) = (brick(0, 20, 30), brick(5, 24, 50))
  expect stack_of([step, stone]).pieces[1].daylight.total() == 30

  wedge = Seating(stack_of([step]).skyline, stone).usual_wedge() else panic("there's room for one")
  expect wedge == brick(22, 6, 32)

  wedged = stack_of([step, wedge, stone]).pieces[2]
  expect wedged.daylight.total() == 0 and wedged.right.on == 1
}

test "no wedge goes under a stone that sits tight, or into a chasm" {
  expect Seating(stack_of([]).skyline, brick(5, 24, 50)).usual_wedge() is none
  expect Seating(stack_of([brick(0, 20, 200)]).skyline, brick(5, 24, 50)).usual_wedge() is none
}

test "a stone that has to have a wedge gets the usual one, if that goes in" {
  (floor, stone) = (stack_of([brick(0, 20, 30)]).skyline, brick(5, 24, 50))
  expect Seating(floor, stone).usual_wedge() == Seating(floor, stone).wedge_regardless()
}

test "otherwise it's driven into a tight joint, or at the other end, or where the stone bears" {
  stone = brick(5, 24, 50)
  expect Seating(stack_of([]).skyline, stone).wedge_regardless() == brick(22, 6, 2)
  expect Seating(stack_of([brick(0, 20, 200)]).skyline, stone).wedge_regardless()
    == brick(6, 6, 2).raised(200)
  expect Seating(stack_of([brick(13, 8, 200)]).skyline, stone).wedge_regardless()
    == brick(13, 2, 2).raised(200)
}
