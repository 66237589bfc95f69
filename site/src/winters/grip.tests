import ../wall/samples { brick, stack_of }

test "rocking is felt for three touches, and not by a stone that merely stands alongside" {
  tower = List.filled(5, brick(0, 20, 100)) + [brick(20, 20, 100)]
  found = neighbours(stack_of(tower))
  expect found.get(0)?.map(near => (near.stone, near.via, near.percent()))
    == some([(0, 0, 100), (1, 0, 80), (2, 1, 50), (3, 2, 20)])
  expect found.get(5)?.size == 1
}
