// The picture's unit is the millimetre. The camera looks down a little, so what's nearer is lower.
import ../wall/outline { Outline, column_mm }

pub fn screen_x(column: Int) -> Int { column * column_mm }
pub fn screen_y(height: Int, out: Int) -> Int { out / 3 - height }

pub fn face(outline: Outline) -> Text {
  var path = "M"
  for (x, height) in outline.corners() { path.add("{x} {-height} ") }
  path + "Z"
}

// The top of a stone, for `depth` millimetres back from its face. It rounds off towards the ends.
pub fn top(outline: Outline, depth: Int) -> Text {
  var path = "M"
  for column in outline.left..outline.right() {
    across = 2.0 * F64(column - outline.left) / F64(outline.width() - 1) - 1.0
    back = (F64(depth) * (1.0 - across.powi(4)).sqrt()).to_int_clamped()
    path.add("{screen_x(column)} {screen_y(outline.high_at(column), -back)} ")
  }

  for column in reverse outline.left..outline.right() {
    path.add("{screen_x(column)} {-outline.high_at(column)} ")
  }

  path + "Z"
}

// The area under a row of heights, whose first is in the column `left`.
pub fn under(heights: [Int], left: Int, down_to: Int) -> Text {
  var path = "M{screen_x(left)} {down_to} "
  for i, height in heights { path.add("{screen_x(left + i)} {-height} ") }
  path + "V{down_to}Z"
}

const wedge = Outline { left: 3, low: [5, 5, 5], thickness: [1, 5, 10] }

expect face(wedge) == "M30 -5 40 -5 50 -5 50 -15 40 -10 30 -6 Z"
expect top(wedge, 30) == "M30 -6 40 -20 50 -15 50 -15 40 -10 30 -6 Z"
