// Stones that are simple enough for a test's answers to be worked out by hand.
import ./outline { Outline }

pub fn brick(left: Int, width: Size, thickness: Size) -> Outline {
  Outline { left, low: List.filled(width, 0), thickness: List.filled(width, thickness) }
}
