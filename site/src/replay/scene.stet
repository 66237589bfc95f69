// Every stone that can be seen at one moment, whether it's at rest, in a waller's hands or in the
// air.
import ../wall/outline { Outline, depth_mm }
import ../wall/stack { Part, Piece }

pub type Whereabouts = wall | heap | hands | air | grass

// `out` is how many millimetres the stone is in front of the line of the wall.
pub data Solid { part: Part, outline: Outline, out: Int, whereabouts: Whereabouts }

// Whether the stone is just where one of these pieces is.
pub spec fn Solid.is_one_of(self, pieces: [Piece]) -> Bool {
  any piece in pieces { piece.part == @part and piece.outline == @outline }
}

pub type Scene { pub readonly solids: List<Solid> }
  claim are_apart(@solids)

// No stone is in the ground, and no two are in the same place. One is wholly in front of the other,
// or clear above it.
pub spec fn are_apart(solids: [Solid]) -> Bool {
  every later, solid in solids {
    solid.outline.is_above_turf()
      and every earlier in 0..later { is_clear_of(solid, solids[earlier]) }
  }
}

pub spec fn is_clear_of(solid: Solid, earlier: Solid) -> Bool {
  solid.out - earlier.out >= depth_mm
    or earlier.out - solid.out >= depth_mm
    or solid.outline.is_clear_above(earlier.outline)
}

pub fn Scene.new() -> Scene { Scene { solids: [] } }

pub spec fn Scene.has_room_for(self, solid: Solid) -> Bool {
  solid.outline.is_above_turf() and every earlier in @solids { is_clear_of(solid, earlier) }
}

// A stone that would run into the turf, or into a stone that's already here, rides up over it.
pub fn Scene.add(edit self, take solid: Solid) {
  // A stone at rest would hang if it were lifted, so every caller has to prove that it has room.
  proved require (solid.whereabouts is :hands | :air) or @has_room_for(solid)
  claim if old @has_room_for(old solid) { @solids == old @solids + [old solid] }

  // Otherwise it's added all the same, and has only gone straight up.
  claim @solids.size == old @solids.size + 1 and @solids[..old @solids.size] == old @solids
  claim is_raised(old solid, old @lift_to_clear(old solid), @solids[old @solids.size])

  lift = @lift_to_clear(solid)
  if lift > 0 { solid.outline = solid.outline.raised(lift) }
  @solids.push(solid)
}

spec fn is_raised(before: Solid, lift: Int, after: Solid) -> Bool {
  after == Solid { ..before, outline: after.outline }
    and after.outline.left == before.outline.left
    and after.outline.thickness == before.outline.thickness
    and after.outline.low == before.outline.low.map(height => height + lift)
}

pub fn Scene.lift_to_clear(self, solid: Solid) -> Int {
  claim result >= 0 and every earlier in @solids { clears(solid, result, earlier) }
  claim every height in solid.outline.low { height + result >= 0 }

  // No less would do.
  claim result == 0 or is_too_low(solid, result - 1, @solids)

  var lift = max(0, -solid.outline.lowest())
  for i, earlier in @solids {
    invariant lift >= 0 and every done in 0..i { clears(solid, lift, @solids[done]) }
    invariant lift == 0 or is_too_low(solid, lift - 1, @solids)

    if (solid.out - earlier.out).abs() < depth_mm {
      lift = max(lift, overlap(solid.outline, earlier.outline))
    }
  }

  lift
}

spec fn is_too_low(solid: Solid, lift: Int, others: [Solid]) -> Bool {
  (any height in solid.outline.low { height + lift < 0 })
    or any other in others { not clears(solid, lift, other) }
}

spec fn clears(solid: Solid, lift: Int, earlier: Solid) -> Bool {
  solid.out - earlier.out >= depth_mm
    or earlier.out - solid.out >= depth_mm
    or every column in solid.outline.left..solid.outline.right() {
      if earlier.outline.covers(column) {
        earlier.outline.high_at(column) <= solid.outline.low_at(column) + lift
      }
    }
}

// How far an outline would have to rise to be clear above another.
fn overlap(outline: Outline, other: Outline) -> Int {
  claim every column in outline.left..outline.right() {
    if other.covers(column) { other.high_at(column) <= outline.low_at(column) + result }
  }

  claim result == 0 or any column in outline.left..outline.right() {
    other.covers(column) and other.high_at(column) == outline.low_at(column) + result
  }

  var deepest = 0
  first = max(outline.left, other.left)
  for column in first..min(outline.right(), other.right()) {
    deepest = max(deepest, other.high_at(column) - outline.low_at(column))
  }

  deepest
}

pub fn Scene.find(self, stone: Int) -> Solid? {
  @solids.first_where(solid => solid.part == Part { stone })
}
