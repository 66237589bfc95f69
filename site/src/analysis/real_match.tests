import ../game/fixture { Fixture }
import ../game/rounds { Round }
import ../game/substitution { Change }
import ../viewer { futures, named }

const overturned = "That overturns the real result!"
const stands = "The real result stands."

fn verdict_on(round: Round, waller: Waller, name: Str, change: Change) -> Text {
  said =
    judge(RealMatch(Fixture(round.seed)), futures(round, waller, name, change).yours).announcement()
  said.strip_prefix("With your wall, ") else panic("it says whose wall it is")
}

test "a wedge under Pebblé wins Derek the final, but Lucky Ron and a flip don't" {
  expect verdict_on(:final, :derek, "Pebblé", :wedge)
    == "Derek would have beaten Morag, on belly difference, 105 mm to 108. {overturned}"
  expect verdict_on(:final, :derek, "Pebblé", :swap(named("Lucky Ron")))
    == "Derek would still have lost to Morag, on belly difference, 145 mm to 108. {stands}"
  expect verdict_on(:final, :derek, "Pebblé", :flip)
    == "Derek would still have lost to Morag, by 96 stone-years lost to 0. {stands}"
}

test "Gentle Nobby flipped wins Derek the Quarter-Final by one stone-year" {
  expect verdict_on(:quarter_final, :derek, "Gentle Nobby", :flip)
    == "Derek would have beaten Morag, by 399 stone-years lost to 400. {overturned}"
}

test "a result is overturned too when the winner's wall is spoilt enough" {
  expect verdict_on(:final, :morag, "Steady Des", :swap(named("Gentle Des")))
    == "Morag would have lost to Derek, by 828 stone-years lost to 779. {overturned}"
  expect verdict_on(:final, :morag, "Dusty Keith", :flip)
    == "Morag would still have beaten Derek, by 604 stone-years lost to 779. {stands}"
}

test "in the Semi-Final, beating the wall as built isn't enough to beat Morag" {
  expect verdict_on(:semi_final, :derek, "Mossy Wilf", :flip)
    == "Derek would still have lost to Morag, by 825 stone-years lost to 0. {stands}"
  expect verdict_on(:semi_final, :derek, "Old Alf", :swap(named("Paul Shoals", :semi_final)))
    == "Derek would still have lost to Morag, by 492 stone-years lost to 0. {stands}"
}

test "a draw overturns a defeat" {
  game = Fixture(Round.final.seed)
  twin = fixture.play_out(game.heap, game.weather, :derek, game.home.turns)
  expect judge(RealMatch(game), Footage(game.heap, Frozen.of(twin))).announcement()
    == "With your wall, Derek would have drawn with Morag,"
      + " level on 0 stone-years lost, 100% standing and 108 mm of belly. {overturned}"
}
