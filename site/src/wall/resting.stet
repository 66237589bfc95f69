// How a stone comes to rest on a bumpy floor.
import ./outline { Outline }

// A stone at rest, and the two columns in which it bears on the floor.
pub data Rest { outline: Outline, left: Int, right: Int }

// Lowers a stone onto a floor that has a height for every column, and lets it tip until it's caught
// on both sides of its centre of gravity. A stone tips by sliding its columns up and down, which is
// close to a true turn at the small angles that a wall has.
pub fn rest_on(floor: [Int], stone: Outline) -> Rest {
  require 0 <= stone.left and stone.right() <= floor.size
  claim result.outline.left == stone.left and result.outline.thickness == stone.thickness
  claim every column in stone.left..stone.right() { floor[column] <= result.outline.low_at(column) }
  claim stone.left <= result.left <= stone.balance() < result.right < stone.right()
  claim result.outline.low_at(result.left) == floor[result.left]
  claim result.outline.low_at(result.right) == floor[result.right]
  claim if is_at_rest_on(floor, stone) { result.outline == stone }

  needed = List.filled_by(stone.width(), i => floor[stone.left + i] - stone.low[i])
  (left, right) = find_bearings(needed, stone.balance() - stone.left)
  prove if is_at_rest_on(floor, stone) { needed[left] == 0 and needed[right] == 0 } by {
    needs_no_lift(needed, stone.balance() - stone.left, left, right)
  }

  low = List.filled_by(stone.width(), i => stone.low[i] + lift_at(needed, left, right, i))
  Rest { outline: Outline { ..stone, low }, left: stone.left + left, right: stone.left + right }
}

// Whether a stone is nowhere in the floor, and touches it on both sides of its centre of gravity.
pub spec fn is_at_rest_on(floor: [Int], stone: Outline) -> Bool {
  0 <= stone.left
    and stone.right() <= floor.size
    and (every column in stone.left..stone.right() { floor[column] <= stone.low_at(column) })
    and (any column in stone.left..stone.balance() + 1 { floor[column] == stone.low_at(column) })
    and (any column in stone.balance() + 1..stone.right() { floor[column] == stone.low_at(column) })
}

// A stone that already touches on both sides of its balance isn't lifted, whichever bearings are
// found.
proof fn needs_no_lift(needed: [Int], balance: Int, left: Int, right: Int) {
  require 0 <= left <= balance < right < needed.size and needed[left] <= 0 and needed[right] <= 0
  require every i in 0..needed.size { needed[i] <= line_at(needed, left, right, i) }
  require any i in 0..balance + 1 { needed[i] == 0 }
  require any i in balance + 1..needed.size { needed[i] == 0 }
  claim needed[left] == 0 and needed[right] == 0

  // Otherwise the line would be below zero all along its lower side, where the stone touches too.
  prove if needed[left] < needed[right] {
    every i in 0..right { line_at(needed, left, right, i) < needed[right] }
  }

  // It's the same the other way round, if the line slopes down to the right.
  prove if needed[left] > needed[right] {
    every i in left + 1..needed.size { line_at(needed, left, right, i) < needed[left] }
  }
}

// `needed` says how far each column has to be lifted to clear the floor. This finds a column on
// each side of `balance` such that a straight line through the two lifts every column far enough.
fn find_bearings(needed: [Int], balance: Int) -> (Int, Int) {
  require 0 <= balance < needed.size - 1
  claim 0 <= result.0 <= balance < result.1 < needed.size
  claim every i in 0..needed.size { needed[i] <= line_at(needed, result.0, result.1, i) }

  var left = 0, right = needed.size - 1

  // Each round raises the centre of gravity, so no pair of columns is tried twice.
  loop {
    sunk = most_sunk(needed, left, right) else return (left, right)
    if sunk <= balance { left = sunk } else { right = sunk }
  }
}

// The column that would be deepest in the floor, if any would be.
fn most_sunk(needed: [Int], left: Int, right: Int) -> Int? {
  require 0 <= left < right < needed.size
  claim if result is some(i) { 0 <= i < needed.size }
  claim if result is none {
    every i in 0..needed.size { needed[i] <= line_at(needed, left, right, i) }
  }

  var found: Int? = none, deepest = 0
  for i, mm in needed {
    invariant if found is none {
      deepest == 0 and every done in 0..i { needed[done] <= line_at(needed, left, right, done) }
    }

    depth = mm - lift_at(needed, left, right, i)
    if depth > deepest { (found, deepest) = (i, depth) }
  }

  found
}

// The height at `i` of the straight line through two columns' needs.
spec fn line_at(needed: [Int], left: Int, right: Int, i: Int) -> Int {
  require 0 <= left < right < needed.size

  needed[left] + ((needed[right] - needed[left]) * (i - left)).floor_div(right - left)
}

fn lift_at(needed: [Int], left: Int, right: Int, i: Int) -> Int {
  require 0 <= left < right < needed.size
  claim result == line_at(needed, left, right, i)
  claim if i == left or i == right { result == needed[i] }

  needed[left] + ((needed[right] - needed[left]) * (i - left)).floor_div(right - left)
}

// The narrowest gap beneath each end of a stone, which is how far that end could rock down.
pub data Daylight { left: Int, right: Int }

pub fn Daylight.total(self) -> Int { @left + @right }

// An end is the outer quarter of a stone.
pub fn daylight_under(floor: [Int], stone: Outline) -> Daylight {
  end = max(1, stone.width() / 4)
  Daylight {
    left: narrowest_gap(floor, stone, stone.left, stone.left + end),
    right: narrowest_gap(floor, stone, stone.right() - end, stone.right()),
  }
}

fn narrowest_gap(floor: [Int], stone: Outline, from: Int, to: Int) -> Int {
  var gap = stone.low_at(from) - floor[from]
  for column in from..to { gap = min(gap, stone.low_at(column) - floor[column]) }
  gap
}
