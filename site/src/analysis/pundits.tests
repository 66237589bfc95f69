import ../game/fixture { Fixture }
import ../game/rounds { Round }
import ../replay/ticks
import ../wall/outline { column_mm }

test "a theory stands or falls by the tallies" {
  game = Fixture(Round.final.seed)
  var future = game.home.value
  for stone in game.heap.stones {
    caused = if stone.rock == :iron { 9000 } else { 4000 }
    future.century.tallies[100][stone.id] = Tally { by_frost: 700, by_sheep: 300, caused }
  }

  feeds = [Footage(game.heap, Frozen.of(future))]
  expect evidence(:alan, feeds, 0) is none
  expect evidence(:alan, feeds, ticks.full_time) == Evidence {
    holds: true,
    summary: "Ironstones have caused 9 mm of creep apiece, and the others 4 mm.",
  }

  expect evidence(:gabby, feeds, ticks.full_time)
    == Evidence { holds: false, summary: "Sheep have set off 30% of all the creep, and frost 70%." }
}

test "John's little ones are the stones under 250 mm long" {
  game = Fixture(Round.final.seed)
  var future = game.home.value
  for stone in game.heap.stones {
    caused = if stone.shape.width() * column_mm < 250 { 2000 } else { 6000 }
    future.century.tallies[100][stone.id] = Tally { by_frost: 1000, caused }
  }

  expect evidence(:john, [Footage(game.heap, Frozen.of(future))], ticks.full_time) == Evidence {
    holds: false,
    summary: "Stones under 250 mm long have caused 2 mm of creep apiece, and the others 6 mm.",
  }
}
