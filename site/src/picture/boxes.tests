// Where one box that a test has measured is, next to another.
import test_tabs { BoundingBox }

pub fn is_between_sides(box: BoundingBox, frame: BoundingBox) -> Bool {
  frame.x <= box.x and box.x + box.width <= frame.x + frame.width
}

pub fn is_inside(box: BoundingBox, frame: BoundingBox) -> Bool {
  is_between_sides(box, frame) and frame.y <= box.y and box.y + box.height <= frame.y + frame.height
}

pub fn are_apart(box: BoundingBox, other: BoundingBox) -> Bool {
  box.x + box.width <= other.x
    or other.x + other.width <= box.x
    or box.y + box.height <= other.y
    or other.y + other.height <= box.y
}
