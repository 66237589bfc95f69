// Every stone that can be seen at one moment, whether it's at rest, in a waller's hands or in the
// air.
import ../wall/outline { Outline, depth_mm }
import ../wall/stack { Part }

pub type Whereabouts = wall | heap | hands | air | grass

// `out` is how many millimetres the stone is in front of the line of the wall.
pub data Solid { part: Part, outline: Outline, out: Int, whereabouts: Whereabouts }

pub type Scene { pub readonly solids: List<Solid> }
  // No two stones are ever in the same place. One is wholly in front of the other, or clear above
  // it.
  claim every later in 0..@solids.size {
    every earlier in 0..later { is_clear_of(@solids[later], @solids[earlier]) }
  }
  claim every solid in @solids { solid.outline.is_above_turf() }

spec fn is_clear_of(solid: Solid, earlier: Solid) -> Bool {
  solid.out - earlier.out >= depth_mm
    or earlier.out - solid.out >= depth_mm
    or solid.outline.is_clear_above(earlier.outline)
}

pub fn Scene.new() -> Scene { Scene { solids: [] } }

// A stone that would run into the turf, or into a stone that's already here, rides up over it.
pub fn Scene.add(edit self, take solid: Solid) {
  lift = @lift_to_clear(solid)
  if lift > 0 { solid.outline = solid.outline.raised(lift) }
  @solids.push(solid)
}

pub fn Scene.lift_to_clear(self, solid: Solid) -> Int {
  claim result >= 0 and every earlier in @solids { clears(solid, result, earlier) }
  claim every height in solid.outline.low { height + result >= 0 }

  var lift = max(0, -solid.outline.lowest())
  for i, earlier in @solids {
    invariant lift >= 0 and every done in 0..i { clears(solid, lift, @solids[done]) }

    if (solid.out - earlier.out).abs() < depth_mm {
      lift = max(lift, overlap(solid.outline, earlier.outline))
    }
  }

  lift
}

spec fn clears(solid: Solid, lift: Int, earlier: Solid) -> Bool {
  solid.out - earlier.out >= depth_mm
    or earlier.out - solid.out >= depth_mm
    or every column in solid.outline.left..solid.outline.right() {
      if earlier.outline.covers(column) {
        earlier.outline.high_at(column) <= solid.outline.low_at(column) + lift
      }
    }
}

// How far an outline would have to rise to be clear above another.
fn overlap(outline: Outline, other: Outline) -> Int {
  claim every column in outline.left..outline.right() {
    if other.covers(column) { other.high_at(column) <= outline.low_at(column) + result }
  }

  var deepest = 0
  first = max(outline.left, other.left)
  for column in first..min(outline.right(), other.right()) {
    deepest = max(deepest, other.high_at(column) - outline.low_at(column))
  }

  deepest
}

pub fn Scene.find(self, stone: Int) -> Solid? {
  @solids.first_where(solid => solid.part == Part { stone })
}
