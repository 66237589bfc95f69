import ./samples { brick }

const ramp = Outline { left: 10, low: [0, 1, 2, 3], thickness: [10, 20, 30, 40] }

test "a stone's weight and balance come from its shape" {
  expect ramp.grams() == 900
  expect ramp.balance() == 12
  expect brick(0, 30, 150).grams() == 40_500
  expect brick(0, 30, 150).balance() == 14
}

test "a flip puts the top underneath, and the thick end at the other side" {
  expect ramp.flipped().low == [-43, -32, -21, -10]
  expect ramp.flipped().thickness == [40, 30, 20, 10]
  expect ramp.flipped().flipped() == ramp
}

test "a quarter turn stands a brick on its end" {
  upright = brick(0, 21, 100).turned(90.0)
  expect upright == brick(5, 11, 200).raised(-50)
  expect ramp.turned(0.0) == ramp
}
