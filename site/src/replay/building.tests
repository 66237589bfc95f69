import ../game/fixture { Fixture }
import ../game/rounds { Round }
import ../game/substitution { Substitution, substitute, understudies }
import ./ticks

// The final, with the brisk waller's thirtieth stone swapped for one from the bench.
fn swapped(game: Fixture) -> Future {
  stone = game.away.turns[29].move.stone
  substitute(game, Substitution {
    waller: :derek,
    stone,
    change: :swap(understudies(game.heap, stone)[0]),
  })
}

test "all afternoon, each stone is in the waller's hands or just where its stack has it" {
  game = Fixture(Round.final.seed)
  future = if each(true, false) { swapped(game) } else { game.home.value }
  in_heap = heaped(game.heap)
  for tick in 0..ticks.first_winter by 11 {
    solids = scene_at(game.heap, future, tick).solids
    expect Set.of(solids.map(solid => solid.part)).size == solids.size
    expect solids.count(solid => not solid.part.is_wedge) == in_heap.size
    for solid in solids {
      match solid.whereabouts {
        :wall => expect in_wall(future, solid.part)?.outline == solid.outline
        :heap => expect in_heap.has(solid)
        else => {
          // A substitute waits out of the picture while the waller goes to fetch it.
          expect [pose_at(game.heap, future, tick).hands, touchline].has(spot_of(solid))
        }
      }
    }
  }
}

test "a rejected stone is offered up to the wall, and goes back where it came from" {
  game = Fixture(Round.final.seed)
  turn = game.home.turns.first_where(found => found.jobs().size == 2 and found.rejected.size == 1)
    else panic("some stone is rejected")
  (stone, length) = (turn.rejected[0], turn.ends - turn.starts)
  seen = [0, length / 4, length].map(
    later => scene_at(game.heap, game.home.value, turn.starts + later).find(stone)
  )
  expect seen[1]?.out == 480 and seen[0] == waiting(game.heap, stone) and seen[2] == seen[0]
}

test "both wallers begin with the same heap, and drink their tea together" {
  game = Fixture(each(Round.all).seed)
  expect scene_at(game.heap, game.home.value, 0) == scene_at(game.heap, game.away.value, 0)
  for future in [game.home, game.away] {
    expect pose_at(game.heap, future.value, clock.tea + 100).activity == :drinking_tea
  }
}
