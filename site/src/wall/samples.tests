// Stones that are simple enough for a test's answers to be worked out by hand.
import ./outline { Outline }
import ./stack { Part, Stack, level_ground }

pub fn brick(left: Int, width: Size, thickness: Size) -> Outline {
  Outline { left, low: List.filled(width, 0), thickness: List.filled(width, thickness) }
}

// Lays the outlines in order on level ground, as stones 0, 1, 2 and so on.
pub fn stack_of(outlines: [Outline]) -> Stack {
  var stack = Stack(level_ground())
  for stone, outline in outlines { stack.lay(Part { stone }, outline) }
  stack
}
