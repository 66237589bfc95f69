import ./game/rounds { Round }
import ./viewer { futures }

// Which wall is on each side, and all that it's called there.
fn billing(coverage: Coverage) -> List<Text> {
  Side.all.map(side => {
    channel = coverage.on(side)
    expect channel.side == side
    "{channel.role.name} | {channel.name} | {channel.caption} | {channel.title}"
  })
}

test "the real match has Morag on the left and Derek on the right, each with their own cameras" {
  real = RealMatch(Fixture(Round.final.seed))
  coverage = Coverage(real, none)
  expect billing(coverage)
    == ["real | Morag | Morag Tweedie | Morag's wall", "real | Derek | Derek Haigh | Derek's wall"]
  expect coverage.filmed_on(:left) == [real.home] and coverage.filmed_on(:right) == [real.away]
  expect Side.all.all(side => coverage.other_future(side) is none)
}

test "a rematch has either waller's wall as built on the left, and the viewer's on the right" {
  real = RealMatch(Fixture(Round.final.seed))
  (wall, name) = each((real.home, "Morag"), (real.away, "Derek"))
  made = futures(:final, wall.future.waller, "Pebblé", :flip)
  coverage = Coverage(real, made)
  expect billing(coverage) == [
    "original | As built | As {name} built it | {name}'s wall",
    "yours | Your sub | Pebblé flipped | Your wall",
  ]
  expect Side.all.all(side => coverage.filmed_on(side) == [wall, made.yours])
  expect coverage.other_future(:left)?.feed == made.yours
  expect coverage.other_future(:right)?.feed == wall
}
