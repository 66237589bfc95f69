import ./samples { brick, stack_of }

test "one stone over two bears on both" {
  bridge = stack_of([brick(0, 20, 100), brick(20, 20, 100), brick(10, 20, 50)]).pieces[2]
  expect bridge.outline == brick(10, 20, 50).raised(100)
  expect (bridge.left.on, bridge.right.on) == (some(0), some(1))
}

test "a stone whose middle is past an edge tips until its end is on the ground" {
  tipped = stack_of([brick(0, 20, 32), brick(15, 21, 50)]).pieces[1]
  expect tipped.left == Contact { column: 19, on: 0 }
  expect tipped.right == Contact { column: 35, on: none }
  expect tipped.outline.low_at(15) == 40 and tipped.outline.low_at(27) == 16
}

test "a stone whose middle is short of the edge stays level" {
  level = stack_of([brick(0, 20, 32), brick(5, 21, 50)]).pieces[1]
  expect level.outline == brick(5, 21, 50).raised(32)
}

test "ground that rises takes the stack up with it" {
  wall = stack_of([brick(0, 20, 100), brick(0, 20, 50)])
  lifted = restack(wall.pieces, List.filled(field_columns, 7))
  expect lifted.pieces.map(piece => piece.outline.low_at(3)) == [7, 107]
}

test "a stack's first pieces are the stack that it once was" {
  bricks = [brick(0, 20, 32), brick(15, 21, 50), brick(30, 20, 40), brick(10, 30, 60)]
  count = each(0..=bricks.size)
  expect stack_of(bricks).up_to(count) == stack_of(bricks[..count])
}
