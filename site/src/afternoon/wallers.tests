import ../wall/stack { restack }
import ./heap { tip_out }
import ./moves { Job, wall_from }

test "a waller uses each stone once, between the gateposts, and never from under another" {
  heap = tip_out(each(0..6))
  var taken = Set<Int>()
  for turn in build(heap, each(Temper.careful, Temper.brisk), 30) {
    in_reach = heap.within_reach(taken)
    expect in_reach.has(turn.move.stone) and turn.rejected.all(id => in_reach.has(id))
    outline = turn.move.outline(heap.stones)
    expect wall_start <= outline.left and outline.right() <= wall_end
    taken.add(turn.move.stone)
  }

  expect taken.size > 60
}

test "only the brisk waller rushes, and only just before tea" {
  heap = tip_out(1)
  expect not build(heap, :careful, 30).any(turn => turn.is_rushed)

  turns = build(heap, :brisk, 30)
  expect turns.filter(turn => turn.is_rushed) == turns[28..30]
  expect turns[28..30].all(turn => turn.jobs() == [Job.lay] and not turn.move.is_flipped)
}

test "every wedge that a move speaks of is in the wall" {
  heap = tip_out(each(0..6))
  turns = build(heap, :careful, 30)
  wedges = wall_from(heap.stones, turns).pieces.filter(piece => piece.part.is_wedge)
  expect not wedges.is_empty()
  expect wedges.map(piece => piece.part.stone)
    == turns.filter(turn => turn.move.is_wedged).map(turn => turn.move.stone)
}

test "a wall that's restacked on the same ground doesn't move at all" {
  heap = tip_out(each(0..6))
  wall = wall_from(heap.stones, build(heap, :brisk, 30))
  again = restack(wall.pieces, level_ground())
  expect again.pieces.map(piece => piece.outline) == wall.pieces.map(piece => piece.outline)
}

test "no stone is left nose-diving into a hole" {
  heap = tip_out(each(0..40))
  wall = wall_from(heap.stones, build(heap, :brisk, 30))

  // A wedge may tip its stone a little further than the waller would have laid it.
  expect wall.pieces.all(piece => piece.part.is_wedge or piece.outline.slope().abs() <= 35)
}
