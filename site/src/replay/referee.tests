// Judges a scene from its outlines alone, without trusting the contacts that any stack has
// recorded.
import ../wall/samples { brick }
import ../wall/stack { Part, level_ground }
import ./footage { Footage }
import ./scene { Solid }

pub type Foul = overlaps(stone: Int) | sunk(stone: Int) | hangs(stone: Int)

pub fn foul_at(footage: Footage, tick: Int) -> Foul? {
  foul_in(footage.scene_at(tick).solids, footage.ground_at(tick))
}

// Frost heaves the ground only under the wall.
fn foul_in(solids: [Solid], under_wall: [Int]) -> Foul? {
  grass = level_ground()
  for i, solid in solids {
    (outline, stone) = (solid.outline, solid.part.stone)
    ground = if solid.whereabouts == :wall { under_wall } else { grass[..] }
    var touches = List<Int>()
    for column in outline.left..outline.right() {
      clearance = outline.low_at(column) - (ground.get(column) else 0)
      if clearance < 0 { return :sunk(stone) }
      if clearance == 0 { touches.push(column) }
    }

    for j, other in solids {
      if j == i or (solid.out - other.out).abs() >= 360 { continue }
      var is_over = true, is_under = true
      for column in max(outline.left, other.outline.left)..min(
        outline.right(),
        other.outline.right(),
      ) {
        clearance = outline.low_at(column) - other.outline.high_at(column)
        if clearance < 0 { is_over = false }
        if outline.high_at(column) > other.outline.low_at(column) { is_under = false }
        if clearance == 0 and not is_moving(other) { touches.push(column) }
      }

      if not is_over and not is_under { return :overlaps(stone) }
    }

    if not is_moving(solid) and not is_balanced(solid, touches) { return :hangs(stone) }
  }

  none
}

fn is_moving(solid: Solid) -> Bool { solid.whereabouts is :hands | :air }

// A stone stays put if its weight would turn it clockwise about one touch, and the other way about
// another.
fn is_balanced(solid: Solid, touches: [Int]) -> Bool {
  (some(first), some(last)) = (touches.min(), touches.max()) else return false
  moment_about(first, solid) >= 0 >= moment_about(last, solid)
}

fn moment_about(pivot: Int, solid: Solid) -> Int {
  var moment = 0
  for i, mm in solid.outline.thickness { moment += (solid.outline.left + i - pivot) * mm }
  moment
}

test "the referee sees each kind of foul" {
  footing = Solid {
    part: Part { stone: 0 },
    outline: brick(0, 20, 100),
    out: 0,
    whereabouts: :wall,
  }

  (left, height, foul) = each(
    (5, 100, none),
    (5, 99, some(Foul.overlaps(0))),
    (5, 101, some(Foul.hangs(1))),
    (15, 100, some(Foul.hangs(1))),
    (30, -1, some(Foul.sunk(1))),
  )
  second = Solid {
    ..footing,
    part: Part { stone: 1 },
    outline: brick(left, 20, 100).raised(height),
  }

  expect foul_in([footing, second], level_ground()) == foul
}
