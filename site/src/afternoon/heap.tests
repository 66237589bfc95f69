import ../wall/samples { brick, stack_of }

test "every stone is in one place, and has a name of its own" {
  heap = tip_out(each(0..5))
  placed = heap.rows.flat_map(row => row.pieces.map(piece => piece.part.stone)) + heap.bench
  expect placed.sorted() == heap.stones.map(stone => stone.id)
  expect Set.of(heap.stones.map(stone => stone.name)).size == heap.stones.size
}

test "a seed always gives the same heap" {
  expect tip_out(3) == tip_out(3)
  expect tip_out(3) != tip_out(4)
}

test "a stone can't be reached until the one on top of it has gone" {
  heap = Heap { rows: [stack_of([brick(0, 20, 50), brick(30, 20, 50), brick(2, 10, 50)])] }
  expect heap.within_reach(Set<Int>()) == [1, 2]
  expect heap.within_reach(Set.of([2])) == [0, 1]
}
