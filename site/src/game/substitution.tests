import ../viewer { named }
import ../wall/stack { Stack }
import ./blame
import ./rounds { Round }

fn on_culprit(game: Fixture, change: Change) -> Substitution {
  Substitution { waller: :derek, stone: blame.culprit(game.away.century.tumbles[0]), change }
}

test "a substitution leaves the weather, the other moves and the wall beneath it as they were" {
  game = Fixture(Round.final.seed)
  stone = on_culprit(game, :flip).stone
  index = game.away.finished_wall().index_of(stone) else panic("the culprit was laid")
  for change in changes_for(game.heap, stone) {
    future = substitute(game, on_culprit(game, change))
    expect future.century.weather == game.away.century.weather
    expect future.turns.count(turn => not game.away.turns.has(turn)) == 1
    expect future.finished_wall().pieces[..index] == game.away.finished_wall().pieces[..index]
    expect future.finished_wall().pieces[index] != game.away.finished_wall().pieces[index]
  }
}

test "each wall's first tumble can be put off by mending the stone that was accused" {
  game = Fixture(each(Round.all).seed)
  waller = each(Waller.all)
  tumble = game.future_of(waller).century.tumbles.first() else return
  stone = blame.culprit(tumble)
  expect changes_for(game.heap, stone).any(change => {
    future = substitute(game, Substitution { waller, stone, change }) catch _ { return false }
    future.century.walls[tumble.year].index_of(tumble.falls[tumble.falls.size - 1].stone)
      is not none
  })
}

test "a substitution that can't be made is refused, with the reason" {
  game = Fixture(Round.final.seed)
  wall = game.away.finished_wall()
  wedge = wall.pieces.first_where(piece => piece.part.is_wedge) else panic("there are wedges")
  tight = wall.pieces.first_where(piece => piece.daylight.total() < 3) else panic("some sit tight")
  reasons = [wedge.part.stone, tight.part.stone, game.heap.bench[0]].map(
    stone => refusal(game, Substitution { waller: :derek, stone, change: :wedge })
  )
  expect reasons
    == [some(Refusal.already_wedged), some(Refusal.too_tight), some(Refusal.not_in_wall)]
}

test "a replay with no move changed comes out exactly the same" {
  game = Fixture(each(Round.all).seed)
  expect play_out(game.heap, game.weather, :derek, game.away.turns) == game.away.value
}

test "Grumpy Clive keeps his wedge when Lucky Ron comes on for Pebblé" {
  game = Fixture(Round.final.seed)
  clive = named("Grumpy Clive")
  future = substitute(game, on_culprit(game, :swap(named("Lucky Ron"))))
  expect game.away.finished_wall().has_wedge_under(clive)
    and future.finished_wall().has_wedge_under(clive)
}

fn steepest(wall: Stack) -> Int {
  stones = wall.pieces.filter(piece => not piece.part.is_wedge)
  stones.map(piece => piece.outline.slope().abs()).max() else panic("it has stones")
}

test "a flip is refused just when it would leave some stone steeper than 45 in 100" {
  game = Fixture(Round.final.seed)
  var refused = 0
  for index, turn in game.away.turns {
    var flipped = copy game.away.turns
    flipped[index].move.is_flipped = not turn.move.is_flipped
    offer = Substitution { waller: :derek, stone: turn.move.stone, change: :flip }
    if steepest(wall_from(game.heap.stones, flipped)) > 45 {
      expect refusal(game, offer) == :wont_sit
      expect substitute(game, offer) fails :wont_sit
      refused += 1
    } else {
      expect refusal(game, offer) is none
    }
  }

  expect refused > 0
}

test "each substitution that's allowed changes its stone, keeps all the wedges and sits together" {
  (game, waller) = (Fixture(Round.final.seed), each(Waller.all))
  original = game.future_of(waller)
  for index in 0..original.turns.size by 3 {
    stone = original.turns[index].move.stone
    for change in changes_for(game.heap, stone) {
      turns = amended_turns(game, Substitution { waller, stone, change }) catch _ { continue }
      wall = wall_from(game.heap.stones, turns)
      expect wall != original.finished_wall().value and steepest(wall) <= 45
      for i, turn in turns {
        had_wedge = original.finished_wall().has_wedge_under(original.turns[i].move.stone)
        expect wall.has_wedge_under(turn.move.stone)
          == (had_wedge or (i == index and change == :wedge))
        expect wall.has_wedge_under(turn.move.stone) == turn.jobs().has(:wedge)
      }
    }
  }
}

test "Steady Trevor can come on for Old Stan, though the wall sits on him only one way up" {
  offer = Substitution {
    waller: :morag,
    stone: named("Old Stan"),
    change: :swap(named("Steady Trevor")),
  }

  expect refusal(Fixture(Round.final.seed), offer) is none
}

test "Mossy Trevor can be wedged at one end, though the other is over a chasm" {
  offer = Substitution { waller: :morag, stone: named("Mossy Trevor"), change: :wedge }
  expect refusal(Fixture(Round.final.seed), offer) is none
}

// Whether an end has 3 mm of daylight, over three columns in a row that aren't an open joint.
fn has_room_for_wedge(wall: Stack, stone: Int) -> Bool {
  index = wall.index_of(stone) else panic("it was laid")
  (piece, floor) = (wall.pieces[index], stack.restack(wall.pieces[..index], wall.ground).skyline)
  gaps =
    List.filled_by(piece.outline.width(), i => piece.outline.low[i] - floor[piece.outline.left + i])
  ends = [(piece.daylight.left, gaps), (piece.daylight.right, gaps.reversed())]
  for (daylight, inward) in ends {
    for from in 1..=gaps.size / 4 - 2 {
      if daylight >= 3 and inward[from..from + 3].all(mm => mm <= 95) { return true }
    }
  }

  false
}

test "a wedge is refused just when there's one already, or no room at either end" {
  (game, waller) = (Fixture(each(Round.all).seed), each(Waller.all))
  future = game.future_of(waller)
  for turn in future.turns {
    offer = Substitution { waller, stone: turn.move.stone, change: :wedge }
    expect (refusal(game, offer) is none)
      == (not turn.move.is_wedged and has_room_for_wedge(future.finished_wall().value, offer.stone))
  }
}

test "a wedge that has no room is refused for the reason that the stone's daylight bears out" {
  (game, waller) = (Fixture(each(Round.all).seed), each(Waller.all))
  wall = game.future_of(waller).finished_wall()
  for piece in wall.pieces {
    stone = piece.part.stone
    if wall.has_wedge_under(stone) { continue }

    why = refusal(game, Substitution { waller, stone, change: :wedge }) else continue
    expect why.reason
      == if piece.daylight.left < 3 and piece.daylight.right < 3 {
        "It sits too tight for a wedge."
      } else {
        "A wedge would be lost in the gap."
      }
  }
}

test "a swap is refused only if the wall would sit on the substitute neither way up" {
  set_time_limit(120s)
  (game, waller) = (Fixture(each(Round.all).seed), each(Waller.all))
  (stones, original) = (game.heap.stones, game.future_of(waller).turns)
  for index, turn in original {
    for spare in understudies(game.heap, turn.move.stone) {
      offer = Substitution { waller, stone: turn.move.stone, change: :swap(spare) }
      if refusal(game, offer) is none { continue }

      slack = stones[offer.stone].shape.width() - stones[spare].shape.width()
      for is_flipped in [false, true] {
        var turns = copy original
        turns[index].move = Move {
          ..turn.move,
          stone: spare,
          column: turn.move.column + slack / 2,
          is_flipped,
        }

        expect steepest(wall_from(stones, turns)) > 45
      }
    }
  }
}
