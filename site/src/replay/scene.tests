import ../wall/samples { brick }

test "a stone rides over one that's in its way, but passes in front of one that isn't" {
  var scene = Scene()
  for stone, out in [0, 359, 719] {
    scene.add(Solid { part: Part { stone }, outline: brick(0, 20, 100), out, whereabouts: :air })
  }

  expect scene.solids.map(solid => solid.outline.low_at(0)) == [0, 100, 0]
}

test "a stone that would be in the ground rides along the turf" {
  var scene = Scene()
  scene.add(Solid {
    part: Part { stone: 0 },
    outline: brick(0, 20, 100).raised(-24),
    out: 900,
    whereabouts: :air,
  })

  expect scene.solids[0].outline == brick(0, 20, 100)
}
