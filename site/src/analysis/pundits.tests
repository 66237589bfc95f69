import ../game/fixture { Fixture }
import ../game/rounds { Round }
import ../replay/ticks

test "a theory stands or falls by the tallies" {
  game = Fixture(Round.final.seed)
  var future = game.home.value
  for stone in game.heap.stones {
    caused = if stone.rock == :iron { 9000 } else { 4000 }
    future.century.tallies[100][stone.id] = Tally { by_frost: 700, by_sheep: 300, caused }
  }

  feeds = [Footage(game.heap, Frozen.of(future))]
  expect evidence(:alan, feeds, 0) is none
  expect evidence(:alan, feeds, ticks.full_time) == Evidence {
    holds: true,
    summary: "Ironstones have caused 9 mm of creep apiece, and the others 4 mm.",
  }

  expect evidence(:gabby, feeds, ticks.full_time)
    == Evidence { holds: false, summary: "Sheep have set off 30% of all the creep, and frost 70%." }
}
