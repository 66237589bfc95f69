// Where the pen writes, so that nothing is written over a weight.

// The weights take turns between two rows, whose baselines these are.
pub const weight_rows = [100, 195]

// A weight is less than twice this wide. So it's clear of the next in its own row, and of the line
// that comes down between them to the other row.
const spacing = 150

// How far a baseline has to be from another for their letters to be clear.
const line_height = 95

// The middles of the weights, given those of their stones from left to right. Weights that are
// crowded give way equally to the left and the right.
pub fn spread(stones: [Int]) -> List<Int> {
  claim result.size == stones.size and are_spaced(result)
  claim if are_spaced(stones) { result == stones }

  var rightward = stones.list(), leftward = stones.list()
  for i in 1..stones.size {
    invariant every done in 1..i { rightward[done] - rightward[done - 1] >= spacing }

    rightward[i] = max(stones[i], rightward[i - 1] + spacing)
  }

  for i in reverse 1..stones.size {
    invariant every done in i + 1..stones.size { leftward[done] - leftward[done - 1] >= spacing }

    leftward[i - 1] = min(stones[i - 1], leftward[i] - spacing)
  }

  List.filled_by(stones.size, i => (leftward[i] + rightward[i]).floor_div(2))
}

spec fn are_spaced(xs: [Int]) -> Bool {
  every i in 1..xs.size { xs[i] - xs[i - 1] >= spacing }
}

// The baseline for a stone's name. That's `under` it, unless the weights are there, and then it's
// `over` it.
pub fn clear_of_weights(under: Int, over: Int) -> Int {
  claim every row in weight_rows { (result - row).abs() >= line_height }
  claim if (every row in weight_rows { (under - row).abs() >= line_height }) { result == under }

  (above, below) = (weight_rows[0] - line_height, weight_rows[1] + line_height)
  if above < under < below { min(over, above) } else { under }
}

expect spread([]) == []
expect spread([500, 3300, 3400, 3500]) == [500, 3250, 3400, 3550]

expect [(-100, -330), (85, -190), (280, 60), (400, 150)].map(
  ((under, over)) => clear_of_weights(under, over)
) == [-100, -190, 5, 400]
